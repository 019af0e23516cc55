/* Sizes are in hundredths of the board's width, so that it scales like a picture. */
.drawing {
  container-type: inline-size;
  position: relative;
  display: grid;
  grid-template: repeat(3, minmax(0, 1fr)) / repeat(4, minmax(0, 1fr));
  aspect-ratio: 4 / 3;
  border-radius: 0.75rem;
  background: #ecd9b4;
  box-shadow: inset 0 0 0 3px #d3b988;
}

.cables { position: absolute; inset: 0; width: 100%; height: 100% }
.cables line { stroke: #8d8880; stroke-width: 0.9cqw; vector-effect: non-scaling-stroke }

.place { position: relative; display: block; color: #1c1917 }

.mount {
  position: absolute;
  top: 40%;
  left: 50%;
  width: 12.5cqw;
  padding: 0.7cqw;
  translate: -50% -50%;
  border-radius: 2.4cqw;
}
.mount > :global(svg) { position: relative; display: block; width: 100%; height: auto; filter: drop-shadow(0 0.3cqw 0.3cqw #0004) }

.halo { position: absolute; inset: -0.5cqw; border-radius: inherit; background: var(--mark) }
.pins { position: absolute; top: -1.8cqw; left: 76%; display: grid; gap: 2px; font-size: clamp(0.75rem, 2.7cqw, 1.1rem) }
.pins :global(.pin) { box-shadow: 0 0 0 2px #fff }

/* The checkbox covers its whole cell, unseen, so that a gloved finger can't miss it. */
.place input { position: absolute; inset: 0; z-index: 1; width: 100%; height: 100%; margin: 0; opacity: 0; cursor: pointer }
.place input:hover + .mount { background: #1f4fa840 }
.place input:focus-visible + .mount { outline: 3px solid #1c1917; outline-offset: 1cqw }

.tape {
  position: absolute;
  top: 68%;
  left: 50%;
  width: max-content;
  max-width: 90%;
  padding: 0.1em 0.35em;
  translate: -50% 0;
  border-radius: 0.25em;
  background: #fffdf7;
  font-size: clamp(0.66rem, 2.15cqw, 0.9rem);
  font-weight: 500;
  line-height: 1.2;
  text-align: center;
}

@media (max-width: 30rem) {
  .drawing { aspect-ratio: 1 / 1.1 }
  .mount { width: 14.5cqw }
}
