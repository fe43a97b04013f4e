.lanes line { pointer-events: none; stroke: #8fc1ee; stroke-opacity: 0.14 }

.straightedge { stroke: #dff0ff; stroke-opacity: 0.7; stroke-dasharray: 5 4; pointer-events: none }

.dial circle, .dial line { fill: none; stroke: #8fc1ee; stroke-opacity: 0.35 }

.arrow path { fill: var(--pull); stroke: var(--stage); stroke-width: 3; stroke-linejoin: round }
.arrow circle { fill: var(--control); stroke: var(--marked); stroke-width: 2 }
.arrow .turn { fill: none; stroke: var(--marked); stroke-linecap: round }
