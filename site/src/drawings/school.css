.grounds * { transition: fill 0.9s, opacity 0.9s, transform 0.9s }
.at-midnight { --sky: #151a3c; --hills: #1d2f45; --lawn: #24463f; --night: 1; --sun: translate(470px, 400px) }
.at-dawn { --sky: #f5b9a6; --hills: #8c9a83; --lawn: #5f8c56; --night: 0; --sun: translate(560px, 205px) }
.at-noon { --sky: #9ad4f0; --hills: #86b871; --lawn: #5da04f; --night: 0; --sun: translate(690px, 58px) }
.at-teatime { --sky: #f6dc9c; --hills: #a0ac62; --lawn: #6c9a48; --night: 0; --sun: translate(780px, 125px) }
.at-dusk { --sky: #6d5a9e; --hills: #424a72; --lawn: #3a6152; --night: 0.45; --sun: translate(828px, 240px) }
.sky { fill: var(--sky) }
.hills { fill: var(--hills) }
.lawn { fill: var(--lawn) }
.stars { fill: #fff6d8; opacity: var(--night) }
.moon { fill: #fff6d8; opacity: 0 }
.at-midnight .moon { opacity: 1 }
.sun { fill: #ffd36e; transform: var(--sun) }
.clouds { fill: white; opacity: calc(0.75 - var(--night) * 0.7) }

.school { stroke: var(--ink); stroke-width: 1.6; stroke-linejoin: round; stroke-linecap: round }
.stone { fill: #b3a79f }
.mortar { stroke: #857a78; stroke-width: 2.5 }
.roof { fill: #7a2f45 }
.slates { stroke: #5d2135 }
.flag, .brass { fill: #e0ac45 }
.lit { fill: #ffe08a }
.wood { fill: #8a5a3a }
.brick { fill: #c4704f }
.iron { fill: #382c36 }
.fire { fill: #ffa53d; stroke: none }
.line { fill: none }
.pane { fill: #a9c6e4 }
.blackboard { fill: #2f4a45; stroke: #8a5a3a; stroke-width: 4 }
.chalk { fill: #eef3e6; stroke: none; font-size: 13px; font-style: italic; text-anchor: middle }
.glass { fill: #cdeee0; fill-opacity: 0.85 }
.glazing { fill: none; stroke: white; stroke-width: 2.5 }
.leaves { fill: #3f8a55 }
.dial { fill: var(--paper) }
.hour-hand { stroke-width: 4; transition: transform 0.9s }

.wall-classroom { fill: #f8e6b4 }
.wall-library { fill: #eccfae }
.wall-kitchen { fill: #fbdcc4 }
.wall-tower { fill: #d9d2ee }
.book-0, .book-1, .book-2, .book-3 { stroke-width: 0.8 }
.book-0 { fill: #c4524d }
.book-1 { fill: #e4b95b }
.book-2 { fill: #5585ad }
.book-3 { fill: #6b9e73 }
