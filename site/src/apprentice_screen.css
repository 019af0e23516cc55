.kinds { display: grid; grid-template-columns: repeat(auto-fill, minmax(min(45%, 11.5rem), 1fr)); gap: 0.875rem 1rem; list-style: none }
.kinds li { display: flex; align-items: center; gap: 0.6rem; margin: 0 }
.kinds small { display: block }

.marked-board { display: grid; gap: 1rem 2rem; align-items: start }
@media (min-width: 50rem) {
  .marked-board { grid-template-columns: 29rem minmax(0, 1fr); padding-top: 1.5rem }
  .marked-board > .stack { order: 1 }
}
