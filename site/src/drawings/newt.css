.newt { stroke: #24382a; stroke-width: 1.5; stroke-linejoin: round; stroke-linecap: round }
.skin { fill: #7dbb4f }
.far-leg { fill: #55903d }
.crest { fill: #f08a3c }
.belly { fill: #fbc052; stroke: none }
.spot { fill: #4d8a3a; stroke: none }
.cheek { fill: #f4a26b; stroke: none; opacity: 0.8 }
.line { fill: none }
.eye { fill: #fffbe8 }
.glint { fill: white }
.china { fill: #f7fbff }
.pattern { fill: none; stroke: #4a7fc1; stroke-width: 4 }
.snore { fill: white; stroke-width: 2; paint-order: stroke; font-size: 17px; font-style: italic; font-weight: 700 }

.pupil { fill: #24382a; stroke: none; transform-box: fill-box; transform-origin: center; animation: blink 5s infinite }
@keyframes blink {
  0%, 94%, 100% { transform: none }
  97% { transform: scaleY(0.1) }
}
