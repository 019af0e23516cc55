.jobs { display: grid; grid-template-columns: repeat(auto-fill, minmax(min(100%, 21rem), 1fr)); gap: 1rem; align-items: start }
.jobs:empty { display: none }
.flagged { grid-template-columns: repeat(auto-fill, minmax(min(100%, 28rem), 1fr)) }
.flagged article { border-top: 3px solid var(--destructive) }
