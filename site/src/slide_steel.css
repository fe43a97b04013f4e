.slides { pointer-events: none; animation: appear 0.3s }

/* The halves wait for this, and start at 1.32s. The view gives the place where a slide ends up. */
.slide { fill: #b9cde0; stroke: var(--stage); stroke-width: 1.5; stroke-linejoin: round }
.withdrawn { opacity: 0.75; animation: withdraw 1.3s }
.stuck { opacity: 0; animation: stick 1.6s }

@keyframes appear { from { opacity: 0 } }

@keyframes withdraw {
  0%, 30% { translate: 0 0; opacity: 1; animation-timing-function: ease-in-out }
  90% { opacity: 1 }
}

@keyframes stick {
  0%, 24% { translate: 0 0; opacity: 1; fill: #b9cde0; animation-timing-function: ease-in }
  36% { translate: 0 -8px; fill: #fff2c4 }
  44% { translate: 0 -3px }
  54%, 64% { translate: 0 -9px; fill: #ff3d55 }
  78% { translate: 0 0; opacity: 1; fill: #ff3d55 }
}

@media (prefers-reduced-motion: reduce) {
  .slides, .withdrawn, .stuck { animation: none }
}
