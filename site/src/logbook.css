.logbook { width: min(34rem, 100vw - 1rem) }
.logbook :global(td) { vertical-align: middle }
.logbook .stats { display: grid; grid-template-columns: repeat(3, 1fr) }
