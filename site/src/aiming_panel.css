.swing { display: grid; grid-template-columns: auto 1fr auto; align-items: center; gap: 0.5rem }
.swing label { grid-area: 1 / 1 / 2 / 3 }
.swing output { grid-area: 1 / 2 / 2 / 4; justify-self: end; font-size: 1.25rem; font-weight: 600 }
.swing button { width: 2.75rem; height: 2.75rem; font-size: 1.2rem }
