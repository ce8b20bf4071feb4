@import "stet/look";
@palette { color: #4a72ff; gray: warm }

:root { --radius: 1rem; }
html, body { margin: 0; height: 100%; overflow: hidden; background: black; }
canvas { position: fixed; inset: 0; width: 100%; height: 100%; touch-action: none; }
canvas.has-tool { cursor: crosshair; }
canvas.can-grab { cursor: grab; }
canvas.can-grab:active { cursor: grabbing; }
main > .alert { position: fixed; margin: 1rem; }

main > footer {
  position: fixed;
  inset: auto 0 0;
  display: flex;
  align-items: end;
  justify-content: space-between;
  gap: 0.5rem 1rem;
  padding: 1rem 1rem 0.6rem;
  color: #fff8ec;
  background: linear-gradient(transparent, #000c);
  pointer-events: none;
  user-select: none;
}

/* A blazing tree's roots run right behind the words. */
.words { padding: 0.3rem 0.7rem; border-radius: 0.7rem; background: #120e0cd9; }
.words p { margin: 0; font: italic 1.2rem/1.3 Georgia, serif; }
.words .dry { color: #ffd27a; font-weight: 600; }
.words small { display: block; color: #d9d0c2; font-variant-numeric: tabular-nums; }

/* The buttons keep their places however long the words are. */
footer .row { --gap: 0.35rem; flex: none; justify-content: end; }
footer button { pointer-events: auto; color: inherit; background: #2a2420f0; }
/* A finger that slid on any button would start a scroll, which cancels every finger. */
footer button { touch-action: none; }
footer button:where(:enabled):hover { background: #4a4038; }
footer button[aria-pressed="true"] { color: #1b1408; background: #f1e3c4; }

@media (max-width: 1235px) {
  footer .row { display: grid; grid-template-columns: repeat(4, auto); }
  footer .row .long { grid-column: span 2; }
  footer .row .icon { width: auto; aspect-ratio: auto; }
}

/* A low window needs its height for the garden. */
@media (max-height: 480px) {
  main > footer { padding-block: 0.3rem; }
  footer .wide-only, footer button svg { display: none; }
  .words small { font-size: 0.72rem; line-height: 1.25; }
  .words p { font-size: 0.9rem; }
}

@media (max-width: 700px) {
  .words p { font-size: 0.9rem; }
  footer button svg { display: none; }
}

@media (max-width: 560px) {
  main > footer { flex-direction: column; align-items: stretch; }
  footer .row { grid-template-columns: repeat(4, 1fr); }
  footer .row button { min-height: 2.5rem; padding-inline: 0.25rem; }
}
