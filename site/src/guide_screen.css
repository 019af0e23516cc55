.guide { display: grid; grid-template-columns: repeat(auto-fill, minmax(min(100%, 20rem), 1fr)); gap: 1rem }
.guide > div { display: block; padding: 1rem 1.25rem }
.guide dt { color: var(--foreground); font-size: 1.05rem; font-weight: 600 }
.guide dd { margin: 0.25rem 0 0 }
