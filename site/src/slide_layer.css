.undercuts { pointer-events: none }
.undercut { --ink: var(--marked) }
.undercut.wrong { --ink: #ff8593 }

.undercut polygon { fill: var(--ink); opacity: 0.28 }
.undercut polyline { fill: none; stroke: var(--ink); stroke-width: 6; stroke-linecap: round; stroke-linejoin: round }
.undercut circle { fill: var(--ink); stroke: #0e1925; stroke-width: 2 }
.undercut text { fill: #0b131c; font-size: 26px; font-weight: 700; text-anchor: middle; dominant-baseline: central }
.leader { stroke: var(--ink); stroke-width: 3; filter: drop-shadow(0 0 1.2px #000) drop-shadow(0 0 0.6px #000) }

.slide-arrow path { fill: var(--pull); stroke: #0e1925; stroke-width: 2; stroke-linejoin: round }
.slide-arrow line { stroke: #dff0ff; stroke-opacity: 0.7; stroke-dasharray: 5 4 }
