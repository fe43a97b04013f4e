.faces { pointer-events: none }

.face {
  stroke: transparent;
  stroke-width: 7;
  stroke-linecap: round;
  outline: none;
  transition: stroke 0.12s, stroke-width 0.12s;
}

.face.current { stroke: #fff; stroke-width: 9 }
.face.marked { stroke: var(--marked) }
.face.marked.current { stroke: color-mix(in srgb, var(--marked) 65%, #fff) }

.joint { fill: #0e1925; stroke: #ffe6bd; stroke-width: 1.2 }
