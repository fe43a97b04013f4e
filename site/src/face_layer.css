.faces { pointer-events: none; filter: drop-shadow(0 0 1.2px #000) drop-shadow(0 0 0.6px #000) }

.face {
  stroke: var(--ink, transparent);
  stroke-width: 7;
  stroke-linecap: round;
  outline: none;
  transition: stroke 0.12s, stroke-width 0.12s;
}

.face.marked { --ink: var(--marked) }
.face.found { --ink: var(--found) }
.face.missed { --ink: var(--missed); animation: throb 0.7s ease-in-out 6 alternate }
.face.false_alarm { --ink: var(--false-alarm); stroke-dasharray: 5 3; stroke-linecap: butt }
.face.current { stroke: color-mix(in srgb, var(--ink, #fff) 65%, #fff); stroke-width: 10 }

@keyframes throb { to { stroke-width: 12 } }

@media (prefers-reduced-motion: reduce) {
  .face.missed { animation: none }
}

.joint { fill: var(--stage); stroke: #ffe6bd; stroke-width: 1.2 }

@container (max-width: 32rem) {
  .joint { r: 3.8; stroke-width: 2 }
}
