<linearGradient id="dusk" x1="0" y1="0" x2="0" y2="1">
  <stop offset="0" stop-color="#13112b"/>
  <stop offset="0.65" stop-color="#2f2558"/>
  <stop offset="1" stop-color="#7a3b69"/>
</linearGradient>
<rect width="800" height="150" fill="url(#dusk)"/>
<g id="stars" stroke="#fff3d1" stroke-linecap="round" opacity="0.8">
  <path stroke-width="2.4" d="M22 22h.1M168 16h.1M301 27h.1M452 44h.1M598 18h.1M781 30h.1"/>
  <path stroke-width="1.4" d="M88 28h.1M236 12h.1M377 15h.1M421 93h.1M486 20h.1M574 60h.1M14 84h.1M340 98h.1"/>
</g>
<path id="moon" fill="#fff3d1" d="M531 20a16 16 0 1 0 14 24a14 14 0 0 1 -14 -24z"/>
<path id="mesas" fill="#241b42" d="M0 150v-16l70 -4l60 6l90 -3l14 -13h52l12 14l90 2l130 -8l140 -4l30 -14h70l14 16l28 2v22z"/>
<g id="rooms">
  <path fill="#0e0c1d" d="M396 150v-36h-12l12 -12h226v48z"/>
  <path fill="#1f8a8c" d="M406 122h13v26h-13zM450 122h13v26h-13zM494 122h13v26h-13zM538 122h13v26h-13zM582 122h13v26h-13z"/>
  <path fill="#312c52" d="M424 123h18v12h-18zM468 123h18v12h-18zM556 123h18v12h-18zM600 123h16v12h-16z"/>
  <path fill="#ffd37a" filter="url(#glow)" d="M512 123h18v12h-18z"/>
</g>
<g id="sign">
  <path fill="#0e0c1d" d="M668 70h7v80h-7zM722 70h7v80h-7z"/>
  <path fill="#13111f" stroke="#1f8a8c" stroke-width="4" stroke-linejoin="round" d="M622 26l150 -10l-8 62h-134z"/>
  <g fill="none" stroke-width="3.2" stroke-linecap="round" stroke-linejoin="round">
    <path stroke="#ff7fa6" filter="url(#glow)" d="M639 65v-29l11 18l11 -18v29M670 44a8 8 0 0 1 16 0v13a8 8 0 0 1 -16 0zM693 36h18M702 36v29M742 36v29h14"/>
    <path stroke="#43304a" d="M734 36h-15v29h15M719 50h11"/>
  </g>
  <rect x="654" y="86" width="88" height="22" rx="5" fill="#13111f" stroke="#1f8a8c" stroke-width="2"/>
  <text class="vacancy" x="698" y="101" text-anchor="middle" filter="url(#glow)">VACANCY</text>
</g>
<rect y="147" width="800" height="3" fill="#0e0c1d"/>
