.supply { columns: 20rem; column-gap: 2.5rem; padding: 0; list-style: none }
.supply li { display: flex; align-items: center; gap: 0.75rem; margin: 0; padding-block: 0.6rem; border-bottom: 1px solid var(--border); break-inside: avoid }
.supply li > div { flex: 1 }
.search { flex: none }
