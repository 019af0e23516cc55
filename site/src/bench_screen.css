.next-board { display: flex; flex-wrap: wrap; align-items: center; justify-content: space-between; gap: 1.5rem 3rem; padding: 1.75rem }
.next-board > :first-child { --gap: 0.75rem; flex: 1 1 18rem; max-width: 34rem }
.next-board h2 { font-size: 1.35rem }
.next-board button { justify-self: start; min-height: 2.75rem; padding-inline: 1.25rem; font-size: 1rem }

/* A panel of indicator lamps, with one lit for each kind that she has passed. */
.meter { --gap: 0.9rem; flex: 0 1 20rem; padding: 1.25rem; border-radius: 0.75rem; background: #292524; color: #fafaf9; text-align: center }
.lamps { display: grid; grid-template-columns: repeat(5, 2rem); justify-content: center; gap: 0.9rem }
.lamp { height: 2rem; border: 3px solid #78716c; border-radius: 50%; background: #1c1917 }
.lamp.lit { border-color: #fef3c7; background: #fbc916; box-shadow: 0 0 0.8rem #fbc916a0 }
