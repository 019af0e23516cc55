/* Sizes are in hundredths of the board's width, so that it scales like a picture. */
.drawing {
  container-type: inline-size;
  position: relative;
  display: grid;
  grid-template: repeat(3, minmax(0, 1fr)) / repeat(4, minmax(0, 1fr));
  aspect-ratio: 4 / 3;
  border-radius: 0.75rem;
  background: #ecd9b4;
  box-shadow: inset 0 0 0 3px #d3b988;
}

.cables { position: absolute; inset: 0; width: 100%; height: 100% }
.cables line { stroke: #8d8880; stroke-width: 0.9cqw; vector-effect: non-scaling-stroke }

.place { position: relative; display: block; color: #1c1917 }

.mount {
  position: absolute;
  top: 40%;
  left: 50%;
  width: 12.5cqw;
  padding: 0.7cqw;
  translate: -50% -50%;
  border-radius: 2.4cqw;
}
.mount :global(svg) { display: block; width: 100%; height: auto; filter: drop-shadow(0 0.3cqw 0.3cqw #0004) }

.tape {
  position: absolute;
  top: 68%;
  left: 50%;
  width: max-content;
  max-width: 96%;
  padding: 0.1em 0.45em;
  translate: -50% 0;
  border-radius: 0.25em;
  background: #fffdf7;
  font-size: clamp(0.66rem, 2.15cqw, 0.9rem);
  font-weight: 500;
  line-height: 1.2;
  text-align: center;
}

@media (max-width: 30rem) {
  .drawing { aspect-ratio: 1 / 1.02 }
  .mount { width: 14.5cqw }
}
