.figure { stroke: var(--ink); stroke-width: 1.3; stroke-linejoin: round; stroke-linecap: round }
.pupil-first_year, .pupil-teacher { --robe: #4b3f8f; --face: #b9794f; --hair: #33222a }
.pupil-prefect { --robe: #27486e; --face: #f6cfae; --hair: #cf6a2e }
.pupil-ghost { --robe: #e6f4fb; --face: #f4fbff; --hair: #c3dbe8; stroke: #55738c; opacity: 0.9 }
.robe { fill: var(--robe) }
.face { fill: var(--face) }
.hair { fill: var(--hair) }
.ink { fill: #2b2433 }
.scarf, .book { fill: #c8403f }
.gold { fill: var(--gold) }
.features { fill: none; stroke-width: 1.6 }
.spectacles { fill: none; stroke-width: 0.9 }
.wand { stroke: #5b3620; stroke-width: 2.6 }
.halo { fill: none; stroke: #e9a800; stroke-width: 3 }
.tassel { fill: none; stroke: var(--gold); stroke-width: 2 }
.stalk { fill: #4d8a3a }
.rind { fill: #f2862c }
.silver { fill: #bfe3f2 }
.shine { stroke: white; stroke-width: 2 }

.spark { fill: #ffe066; stroke: #7038a8; transform: translateX(22px); animation: fly 0.8s linear infinite }
@keyframes fly {
  from { transform: scale(0.3) }
  70% { opacity: 1 }
  to { transform: translateX(52px) scale(1.2) rotate(90deg); opacity: 0 }
}
