.mold { pointer-events: none; animation: appear 0.3s }

.steel { fill: #62768b }
.steel-hatch { stroke: #93a7bb; stroke-width: 1 }

.forward { --way: -1px; fill: url(#steel-forward) }
.backward { --way: 1px; fill: url(#steel-backward) }

/* Each rule gives the place where a piece ends up, and its animation leads there. */
.block {
  stroke: #c4d3e2;
  stroke-width: 1.2;
  stroke-linejoin: round;
  translate: 0 calc(72 * var(--way));
  opacity: 0.5;
  animation: glide 2.6s;
}

.caught .block { animation: strain 2.6s, tear 2.6s }
.pocket { animation: strain 2.6s }
.heat { fill: #e8f1fa; opacity: 0.35; animation: heat 2.6s }

/* Any slides move first. slide_round.stet holds the verdict back for as long. */
.after-slides .half :is(.block, .pocket, .heat) { animation-delay: 0.75s; animation-fill-mode: backwards }

@keyframes appear { from { opacity: 0 } }

@keyframes glide {
  0%, 22% { translate: 0 0; opacity: 1; animation-timing-function: ease-in-out }
  75% { translate: 0 calc(72 * var(--way)); opacity: 1 }
}

@keyframes strain {
  0%, 22% { transform: none; animation-timing-function: ease-in }
  34% { transform: translateY(calc(10 * var(--way))) }
  38% { transform: translateY(calc(4 * var(--way))) }
  45% { transform: translateY(calc(11 * var(--way))) }
  49% { transform: translateY(calc(5 * var(--way))) }
  56%, 62% { transform: translate(1px, calc(12 * var(--way))) }
  59%, 65% { transform: translate(-1px, calc(11 * var(--way))) }
  72%, 100% { transform: none }
}

@keyframes tear {
  0%, 65% { translate: 0 0; opacity: 1; animation-timing-function: cubic-bezier(0.1, 0.9, 0.3, 1) }
  85% { translate: 0 calc(72 * var(--way)); opacity: 1 }
}

@keyframes heat {
  0%, 30% { opacity: 0; fill: #fff2c4 }
  35% { opacity: 1; fill: #fff2c4 }
  45%, 65% { opacity: 0.95; fill: #ff3d55 }
}

@media (prefers-reduced-motion: reduce) {
  .mold, .block, .caught .block, .pocket, .heat { animation: none }
}
