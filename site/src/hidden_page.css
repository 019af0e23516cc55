/* A browser shows an open dialog even if what's round it is hidden. */
.hidden-screen, .hidden-screen :global(dialog) { visibility: hidden }

.cover { width: 26rem; border: 0; background: none; box-shadow: none }
.cover[open] { display: grid; gap: 1rem }
.cover > .row { order: -1 }
.cover::backdrop { background: var(--background) }

/* Stet moves her messages and toasts into whichever dialog is on top. */
.cover :global(#notices), .cover :global(.toasts) { display: none }
