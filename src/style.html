<style>
/* On paper, a page shrinks to fit one sheet. */
@media print { svg { max-width: 100%; height: auto; max-height: 100vh } }

text { font: 15px Helvetica, Arial, "Liberation Sans", sans-serif; fill: #232741 }
.title { font: italic bold 34px Georgia, "Liberation Serif", serif; fill: #fff3d1 }
.caption { fill: #ffb84d }
.vacancy { font-weight: bold; font-size: 12px; letter-spacing: 1px; fill: #7df0e3 }
.strong { font-weight: bold; font-size: 17px }
.answer { font-weight: bold; font-size: 22px; fill: #14696b }
.right { font-weight: bold; fill: #14696b }
.wrong { fill: #62657a }
.small { font-size: 12px; fill: #62657a }

.paper { fill: #fffdf7 }
.rule { stroke: #c9c5b8; stroke-width: 2; fill: none }
.stop { fill: #1f8a8c }
.cabinet { fill: #1f8a8c }
.glass { fill: #13111f }

.glowing { fill: #ffb84d }
.dark { fill: #312c42 }
.blank { fill: #ffffff; stroke: #a39f93; stroke-width: 0.8 }
.inked { fill: #232741 }
.unlit { fill: #f2efe5 }
.dead { fill: #f2683f }
.unknown { fill: #ffffff; stroke: #62657a; stroke-dasharray: 2 2 }
</style>
