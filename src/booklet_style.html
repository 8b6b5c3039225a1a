<style>
/* No paper size is named. A page is 176 by 251 mm, which fits inside these margins on both A4 and
   Letter, and it shrinks to fit wider ones. */
@page { margin: 10mm }
html { color-scheme: only light; background: #fff }
body { margin: 0 }
section + section { break-before: page }
section > svg { display: block; margin: auto; width: 176mm; max-width: 100% }
@media print { section > svg { max-height: 100vh } }
@media screen { section + section { border-top: 1px solid #999 } }

text { font: 15px Helvetica, Arial, "Liberation Sans", sans-serif; fill: #000 }
.title { font: italic bold 34px Georgia, "Liberation Serif", serif }
.vacancy { font-weight: bold; font-size: 12px; letter-spacing: 1px }
.strong { font-weight: bold; font-size: 17px }
.answer { font-weight: bold; font-size: 22px }
.right { font-weight: bold }
.small { font-size: 12px }
.footer { font-size: 14px }

.rule { stroke: #777; stroke-width: 2; fill: none }
.divider { stroke: #bbb }
.cabinet { fill: #fff; stroke: #000; stroke-width: 2 }
.glass { fill: #fff; stroke: #777 }
/* Nothing has a halo on paper. */
[filter] { filter: none }

.glowing, .inked { fill: #000 }
.dark, .unlit { fill: #fff; stroke: #bbb; stroke-width: 0.8 }
.blank { fill: #fff; stroke: #888; stroke-width: 0.8 }
.dead { fill: url(#stripes); stroke: #000; stroke-width: 1.2 }
.unknown { fill: #fff; stroke: #000; stroke-width: 1.6; stroke-dasharray: 3 2.5 }
</style>
