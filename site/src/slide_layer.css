.undercuts { pointer-events: none }

.undercut polygon { fill: var(--marked); opacity: 0.28 }
.undercut polyline { fill: none; stroke: var(--marked); stroke-width: 6; stroke-linecap: round; stroke-linejoin: round }
.undercut circle { fill: var(--marked); stroke: var(--stage); stroke-width: 2 }
.undercut.wrong circle { fill: var(--pale-missed) }
.undercut text { fill: var(--backdrop); font-size: 26px; font-weight: 700; text-anchor: middle; dominant-baseline: central }
.leader { stroke: var(--marked); stroke-width: 3; filter: drop-shadow(0 0 1.2px #000) drop-shadow(0 0 0.6px #000) }

.slide-arrow path { fill: var(--pull); stroke: var(--stage); stroke-width: 2; stroke-linejoin: round }
.slide-arrow line { stroke: #dff0ff; stroke-opacity: 0.7; stroke-dasharray: 5 4 }

/* It shows as the slide catches. */
.obstacles { pointer-events: none; animation: show 0.2s 0.55s backwards }
.obstacles polygon { fill: var(--missed); opacity: 0.4 }
.obstacles line { stroke: var(--missed); stroke-width: 9; stroke-linecap: round }

@keyframes show { from { opacity: 0 } }

@media (prefers-reduced-motion: reduce) {
  .obstacles { animation: none }
}
