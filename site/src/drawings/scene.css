svg { display: block; width: 100%; height: auto }
.camera { transition: transform 0.8s ease-in-out }
.unseen { visibility: hidden }
.moving { transition: transform 0.9s cubic-bezier(0.3, 1.35, 0.5, 1) }

.room-name { fill: var(--ink); stroke: var(--paper); stroke-width: 3; stroke-linejoin: round; paint-order: stroke; font-size: 14px; font-weight: 700 }
.canceled rect { fill: var(--red-ink); stroke: var(--paper) }
.canceled text { fill: white; font: 700 13px var(--font-labels); text-anchor: middle }
