.lanes line { stroke: #8fc1ee; stroke-opacity: 0.11 }

.dial circle, .dial line { fill: none; stroke: #8fc1ee; stroke-opacity: 0.35 }

.arrow path { fill: var(--pull); stroke: #0e1925; stroke-width: 3; stroke-linejoin: round }
