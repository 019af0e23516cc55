.history { padding: 0; list-style: none }
.history > li { display: flex; flex-wrap: wrap; gap: 0.25rem 1.5rem; margin: 0; padding-block: 0.875rem }
.history > li + li { border-top: 1px solid var(--border) }
.when { flex: 0 0 11rem }
.what { display: grid; flex: 1 1 18rem; gap: 0.4rem }
