@import "stet/look";
@palette { color: #17808c }

:root { --radius: 10px; --font-size: 14px; --font-heading: "Iowan Old Style", Palatino, Georgia, serif; }
html, body { height: 100%; overflow: hidden; background: #12485e; }
main, canvas { position: fixed; inset: 0; width: 100%; height: 100%; }
canvas { touch-action: none; cursor: crosshair; }

/*
 * A window is compact if it's 760 pixels wide or less, and short if it's 500 high or less. Those
 * are only about room for the panels. What camera.stet calls a phone is about how far a drag goes.
 * Each part below has its look first, and then its layouts.
 */

.title, .panel { margin: 0; color: white; user-select: none; }
.panel { padding: 0.55rem 0.9rem; border-radius: 14px; background: rgb(8 36 50 / 0.74); }
.panel dt { font-size: 0.75rem; color: #b5d9de; }
.panel dd { margin: 0; font-variant-numeric: tabular-nums; }
.panel meter { display: block; width: 100%; height: 0.3rem; margin-top: 0.15rem; }

/* ---- The header, with the title and the tally ---- */

/* Only the buttons take the pointer, so a stroke can begin anywhere else. */
header { position: fixed; inset-inline: 0.8rem; display: grid; align-items: start; pointer-events: none; }

.title { margin-inline: 0.4rem; text-shadow: 0 1px 3px #04202e, 0 0 14px #04202e; transition: opacity 0.6s; }
.title.faded { opacity: 0; }
.title h1 { margin: 0; font-weight: 500; font-style: italic; }
.title p { margin: 0; color: inherit; }
main:not(:has(:focus-visible)) .keys { display: none; }

.tally { display: flex; }
.tally > :first-child { width: 5rem; }

/* The title is on the left, and the panels go down the right. */
@media (width > 760px) {
  header { top: 0.8rem; grid-template: auto 1fr / 1fr auto; gap: 0.7rem 2rem; font-size: 0.875rem; }
  .title { grid-row: span 2; }
  .title h1 { font-size: 1.6rem; }
  .tally { gap: 1.1rem; }
}

/* A compact window has one column, with room for one panel, so the card hides the tally. */
@media (width <= 760px) {
  header { top: 0.5rem; grid-template-columns: 1fr; gap: 0.4rem; font-size: 0.8rem; }
  .title h1 { font-size: 1.3rem; }
  .tally { justify-content: space-between; gap: 0.5rem; }
  header:has(.bird) .tally { display: none; }
}

/* ---- The followed bird's card, and how the header makes room for it ---- */

.bird h2 { margin: 0; font-weight: 500; font-style: italic; }
.bird dl { margin: 0; display: grid; align-items: baseline; }
.key::before { content: ""; display: inline-block; width: 1rem; height: 3px; margin: 0 0.4rem 3px 0; background: var(--key); }
.remembered { --key: white; }
.expected { --key: #5fe0ff; }
.dared { --key: #ffd23f; }

/* It's a box on the right, with a line for each fact. */
@media (height > 500px) {
  .bird { justify-self: end; width: 17.5rem; }
  .bird h2 { margin-bottom: 0.4rem; font-size: 1.1rem; }
  .bird dl { grid-template-columns: auto 1fr; gap: 0.25rem 1rem; }

  /* In a compact window a faded title gives up its place, and from 560 pixels the box is beside it. */
  @media (width <= 760px) {
    header:has(.bird) .title.faded { position: absolute; }
  }

  @media (560px <= width <= 760px) {
    header:has(.bird) { grid-template-columns: 1fr auto; }
    .bird { grid-column: 2; }
  }
}

/* In a short window it's a strip like the tally, and takes the title's place, unless that's a notice. */
@media (height <= 500px) {
  .bird { width: 25.5rem; padding-block: 0.35rem; }
  .bird h2 { font-size: 0.95rem; }
  .bird dl { grid-auto-flow: column; grid-template: auto auto / 7.3rem 7.3rem 4rem 1fr; gap: 0 0.6rem; }

  header:has(.bird) { display: flex; flex-flow: row-reverse wrap; justify-content: space-between; gap: 0.4rem; font-size: 0.8rem; }
  header:has(.bird) .title.notice { width: 100%; }
  header:has(.bird) .title:not(.notice) { display: none; }
  header:has(.bird) .tally { gap: 0.6rem; }
}

/* ---- The controls. If their height changes, so should the two heights in camera.stet. ---- */

.controls { position: fixed; margin-inline: auto; width: fit-content; }
.controls { display: grid; grid-template-columns: auto auto; gap: 0.25rem 0.4rem; padding: 0.3rem; }
.waves, .tools { display: flex; gap: 0.25rem; align-items: center; justify-content: space-between; }
.controls button { min-height: 2rem; height: 2.25rem; padding: 0 0.55rem; font-size: inherit; white-space: nowrap; }
.controls .segmented button { height: 2rem; }
.tools button { flex: auto; flex-direction: column; gap: 0.1rem; height: 2.5rem; padding: 0 0.3rem; font-size: 0.7rem; line-height: 1; }
.look-back { grid-column: 1 / -1; display: flex; gap: 0.4rem; align-items: center; }
.look-back button { min-width: 0; width: 2.5rem; height: 2rem; padding: 0; }
.look-back input { flex: 1; width: 0; min-height: 0; height: 2rem; margin: 0; }
.look-back span { width: 4.4rem; text-align: center; white-space: nowrap; font-variant-numeric: tabular-nums; }
.tools > :first-child { min-width: 2.8rem; }
.tools > [aria-pressed="true"] { color: #ffd23f; }

/* They're centered, unless that would put them over the zoom buttons. */
@media (width > 760px) {
  .controls { inset: auto 8.2rem 0.8rem clamp(0.5rem, 100vw - 60rem, 8.2rem); font-size: 0.875rem; }
}

/* Where room is short, the two buttons that act on the beach lose their icons, and may take two lines. */
@media (width <= 900px) {
  .waves svg { display: none; }
  .waves > button { flex-shrink: 1; min-width: 2.4rem; padding-inline: 0.25rem; white-space: normal; line-height: 1.05; }
  .waves > .primary { min-width: 3.6rem; }
}

/* A compact window has no zoom buttons, and zooms by a pinch, the wheel or the keys. */
@media (width <= 760px) {
  .zoom { display: none; }
  .controls { inset: auto 0.25rem 0.4rem; font-size: 0.8rem; }
  .waves .segmented button { padding-inline: 0.3rem; }
  .tools button { padding-inline: 0.2rem; font-size: 0.66rem; }
}

/* One row of buttons no longer fits, so they take two. */
@media (width <= 559px) {
  .controls { grid-template-columns: 1fr; width: 19.5rem; }
  .waves > *, .segmented > button { flex: auto; }
}
