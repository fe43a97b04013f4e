.stage {
  grid-area: stage;
  display: grid;
  place-items: center;
  container-type: size;
  overflow: hidden;
  outline: none;
  background: radial-gradient(circle at center, #17293b 0, var(--stage) 70%);

  /* High contrast would take this background away, and leave pale lines on white. */
  forced-color-adjust: none;
}

/* The svg stays square so that the pointer maps onto it exactly, and the rest spills round it. */
svg {
  width: min(100cqw, 100cqh);
  max-width: none;
  overflow: visible;
  touch-action: manipulation;
  user-select: none;
  -webkit-tap-highlight-color: transparent;
}

svg.on-face { cursor: pointer }

.resin { fill: var(--plastic) }
.resin-hatch { stroke: #00000024; stroke-width: 1.2 }
.plastic { stroke: #ffe6bd; stroke-width: 1.5; stroke-linejoin: round }
