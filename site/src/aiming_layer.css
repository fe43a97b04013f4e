.aiming { cursor: grab; touch-action: none }
.aiming:active { cursor: grabbing }

.catches { pointer-events: none; filter: drop-shadow(0 0 1.2px #000) }
.catches line { stroke: var(--missed); stroke-width: 6; stroke-linecap: round }

.spread polygon { fill: var(--found); opacity: 0.35 }
.spread polyline { fill: none; stroke: var(--found); stroke-width: 10 }
