@import "stet/look";

/* Blue is the app's own color, which leaves red and amber to mean real wear. */
@palette { color: #1f4fa8; gray: warm }

/* People can type one long word, such as a location with no spaces. */
main, dialog { overflow-wrap: anywhere }

.logo {
  display: inline-grid;
  place-items: center;
  width: 1.75em;
  height: 1.75em;
  border-radius: 0.4em;
  background: #fbc916;
  color: #1c1917;
}
.logo svg { color: inherit; fill: currentColor }

.me { display: flex; align-items: center; gap: 0.5rem; color: inherit; text-decoration: none }
.flagged-count { border-radius: 1rem; background: var(--destructive-fill); color: var(--destructive-foreground) }
blockquote { margin: 0; padding: 0.1rem 0 0.1rem 0.75rem; border-inline-start: 3px solid var(--border); font-style: italic; white-space: pre-line }
.list small { overflow: visible; white-space: normal }
.narrow-form { max-width: 26rem }

/* Signing in */

.doorway {
  display: grid;
  grid-template-columns: minmax(0, 24rem);
  place-content: center;
  gap: 1.5rem;
  min-height: 100dvh;
  padding: 1.5rem;
  background: var(--muted);
}
.doorway .brand { display: flex; align-items: center; gap: 0.6rem; color: var(--foreground); font-size: 1.5rem; font-weight: 700 }
.doorway h1 { font-size: 1.25rem }
.sign-in { width: 100%; max-width: 24rem; margin-inline: auto }

/* A board's drawing, with what's known about it alongside. */
.bench { display: grid; margin-top: 1.5rem; gap: 1.5rem 2rem; align-items: start }
@media (min-width: 56rem) { .bench { grid-template-columns: minmax(0, 3fr) minmax(0, 2fr) } }

/* Marks, on a drawing and in the lists beside it. White can be read on each of these. */
.mark-planted, .mark-ticked { --mark: #1f4fa8 }
.mark-worn { --mark: #c81e1e }
.mark-reported, .mark-unplanted { --mark: #b45f06 }
.mark-found, .mark-named_right { --mark: #15803d }
.mark-missed { --mark: #57534e }

.pin {
  display: inline-grid;
  flex: none;
  place-items: center;
  width: 1.6em;
  height: 1.6em;
  border-radius: 50%;
  background: var(--mark);
  color: #fff;
}
.pin svg { width: 62%; height: 62%; color: inherit; stroke-width: 2.6 }

.marked-lines { display: grid; gap: 0.35rem; margin: 0; padding: 0; list-style: none }
.marked-lines:empty { display: none }
.marked-lines li { display: flex; align-items: center; gap: 0.5rem; margin: 0 }
.marked-lines .pin { font-size: 0.8em }

.legend { display: flex; flex-wrap: wrap; gap: 0.4rem 1.25rem; color: var(--muted-foreground); font-size: 0.85em }
.legend > span { display: flex; align-items: center; gap: 0.4rem }

.notice { display: flex; flex-wrap: wrap; align-items: center; justify-content: space-between; gap: 0.5rem 1rem }

.panel { --gap: 0.75rem; gap: var(--gap) }
.panel > * { margin-block: 0 }
.panel > header { display: flex; flex-wrap: nowrap; align-items: center; justify-content: space-between; gap: 1rem }
.panel > header > :is(a, button) { flex: none }
.panel h2 { margin: 0; font-size: 1.05rem }
.panel .list > li { align-items: start; flex-wrap: nowrap }
.panel .list:empty { display: none }

.suspects button { flex: none }
.dismissed-reports small { display: block; color: var(--muted-foreground) }

/* The class list has eight columns, which only fit if its headings and names can wrap. */
.class-list thead :is(th, button, span) { white-space: normal; overflow-wrap: normal }
.class-list thead button { height: auto; text-align: inherit }
.class-list tbody tr > :first-child { white-space: normal; overflow-wrap: anywhere }

/* Below this, its rows are cards. */
@media (48rem < width < 70rem) {
  .class-list :is(th, td):not(:first-child, :last-child) { padding-inline: 0.3rem }
  .class-list :is(th, td):last-child { padding-inline-start: 0.3rem }
  .class-list tbody tr > :first-child { min-width: 6rem }
  .class-list :is(td, .badge) { height: auto; white-space: normal; overflow-wrap: normal }
}
