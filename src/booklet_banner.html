<g fill="#fff" stroke="#000" stroke-width="1.5" stroke-linecap="round" stroke-linejoin="round">
  <path d="M561 20a16 16 0 1 0 14 24a14 14 0 0 1 -14 -24z"/>
  <path d="M505 26h8M509 22v8M593 66h8M597 62v8M528 70h6M531 67v6"/>
  <path stroke="#777" d="M36 148l34 -10l60 4l90 -3l14 -13h52l12 14l90 2l96 -4v10z"/>
  <path d="M484 148v-32h138v32zM472 116l12 -12h138l12 12z"/>
  <path d="M494 148v-24h13v24M538 148v-24h13v24M582 148v-24h13v24"/>
  <path d="M513 124h18v12h-18zM557 124h18v12h-18zM601 124h15v12h-15z"/>
  <path d="M668 70h7v78h-7zM722 70h7v78h-7z"/>
  <path stroke-width="2.5" d="M622 26l150 -10l-8 62h-134z"/>
  <g fill="none">
    <path stroke-width="3.2" d="M639 65v-29l11 18l11 -18v29M670 44a8 8 0 0 1 16 0v13a8 8 0 0 1 -16 0zM693 36h18M702 36v29M742 36v29h14"/>
    <path stroke="#999" d="M734 36h-15v29h15M719 50h11"/>
  </g>
  <rect x="654" y="86" width="88" height="22" rx="5"/>
  <path stroke-width="2" d="M36 148h728"/>
</g>
<text class="vacancy" x="698" y="101" text-anchor="middle">VACANCY</text>
