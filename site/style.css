@import "stet/look";
@palette { color: #17808c }

:root { --radius: 10px; --font-size: 14px; --font-heading: "Iowan Old Style", Palatino, Georgia, serif; }
html, body { height: 100%; overflow: hidden; background: #12485e; }
main, canvas { position: fixed; inset: 0; width: 100%; height: 100%; }
canvas { touch-action: none; cursor: crosshair; }

/* Only the buttons take the pointer, so a stroke can begin anywhere else. */
header { position: fixed; inset: 0.8rem 0.8rem auto; pointer-events: none; }
header { display: grid; grid-template: auto 1fr / 1fr auto; gap: 0.7rem 2rem; align-items: start; }
.title, .panel { margin: 0; color: white; user-select: none; }
.panel { padding: 0.55rem 0.9rem; border-radius: 14px; background: rgb(8 36 50 / 0.74); }

.title { grid-row: span 2; margin-inline: 0.4rem; text-shadow: 0 1px 3px #04202e, 0 0 14px #04202e; }
.title { transition: opacity 0.6s; }
.title.faded { opacity: 0; }
.title h1 { margin: 0; font-size: 1.6rem; font-weight: 500; font-style: italic; }
main:not(:has(:focus-visible)) .keys { display: none; }
.title p { margin: 0; color: inherit; }

.tally { display: flex; gap: 1.1rem; }
.tally > :first-child { width: 5rem; }
.panel dt { font-size: 0.75rem; color: #b5d9de; }
.panel dd { margin: 0; font-variant-numeric: tabular-nums; }
.panel meter { display: block; width: 100%; height: 0.3rem; margin-top: 0.15rem; }

/* The controls are centered, unless that would put them over the zoom buttons. */
.controls { position: fixed; inset: auto 8.2rem 0.8rem clamp(0.5rem, 100vw - 60rem, 8.2rem); margin-inline: auto; width: fit-content; }
.controls { display: grid; grid-template-columns: auto auto; gap: 0.25rem 0.4rem; padding: 0.3rem; }
header, .controls { font-size: 0.875rem; }
.waves, .tools { display: flex; gap: 0.25rem; align-items: center; justify-content: space-between; }
.controls button { min-height: 2rem; height: 2.25rem; padding: 0 0.55rem; font-size: inherit; white-space: nowrap; }
.controls .segmented button { height: 2rem; }
.tools button { flex: auto; flex-direction: column; gap: 0.1rem; height: 2.5rem; padding: 0 0.3rem; font-size: 0.7rem; line-height: 1; }
.look-back { grid-column: 1 / -1; display: flex; gap: 0.4rem; align-items: center; }
.look-back button { min-width: 0; width: 2.5rem; height: 2rem; padding: 0; }
.look-back input { flex: 1; width: 0; min-height: 0; height: 2rem; margin: 0; }
.look-back span { width: 4.4rem; text-align: center; white-space: nowrap; font-variant-numeric: tabular-nums; }
.tools > :first-child { min-width: 2.8rem; }
.tools > [aria-pressed="true"] { color: #ffd23f; }

.bird { justify-self: end; width: 17.5rem; }
.bird h2 { margin: 0 0 0.4rem; font-size: 1.1rem; font-weight: 500; font-style: italic; }
.bird dl { margin: 0; display: grid; grid-template-columns: auto 1fr; gap: 0.25rem 1rem; align-items: baseline; }
.key::before { content: ""; display: inline-block; width: 1rem; height: 3px; margin: 0 0.4rem 3px 0; background: var(--key); }
.remembered { --key: white; }
.expected { --key: #5fe0ff; }
.dared { --key: #ffd23f; }

/* Where room is short, the two buttons that act on the beach lose their icons, and may take two lines. */
@media (max-width: 900px) {
  .waves svg { display: none; }
  .waves > button { flex-shrink: 1; min-width: 2.4rem; padding-inline: 0.25rem; white-space: normal; line-height: 1.05; }
  .waves > .primary { min-width: 3.6rem; }
}

/* A phone zooms by pinching, and has room for only one panel at a time. */
@media (max-width: 760px) {
  .title h1 { font-size: 1.3rem; }
  header { top: 0.5rem; grid-template: none / 1fr; gap: 0.4rem; }
  .title { grid-row: auto; }
  .zoom, main:has(.bird) .tally { display: none; }
  main:has(.bird) .title.faded { position: absolute; }
  header, .controls { font-size: 0.8rem; }
  .controls { inset: auto 0.25rem 0.4rem; }
  .waves .segmented button { padding-inline: 0.3rem; }
  .tools button { padding-inline: 0.2rem; font-size: 0.66rem; }
  .tally { justify-content: space-between; gap: 0.5rem; }
}

/* A phone that's on its side has room for the card beside the title, and for one row of buttons. */
@media (min-width: 560px) and (max-width: 760px) {
  main:has(.bird) header { grid-template-columns: 1fr auto; }
  .bird { grid-column: 2; }
}

@media (max-width: 559px) {
  .controls { grid-template-columns: 1fr; width: 19.5rem; }
  .waves > *, .segmented > button { flex: auto; }
}

/* In a short window the card is a strip like the tally, and takes the title's place. */
@media (max-height: 500px) {
  header:has(.bird) { display: flex; flex-flow: row-reverse wrap; justify-content: space-between; gap: 0.4rem; font-size: 0.8rem; }
  header:has(.bird) .title { width: 100%; }
  header:has(.bird) .title:not(.notice) { display: none; }
  header:has(.bird) .tally { gap: 0.6rem; }
  .bird { width: 25.5rem; padding-block: 0.35rem; }
  .bird h2 { margin: 0; font-size: 0.95rem; }
  .bird dl { grid-auto-flow: column; grid-template: auto auto / 7.3rem 7.3rem 4rem 1fr; gap: 0 0.6rem; }
}
