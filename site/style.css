@import "stet/look";

:root {
  --font-sans: "Iowan Old Style", Palatino, Georgia, serif;
  --font-heading: var(--font-sans);
  --ink: #14224d;
  --paper: #fff6e2;
}

html, body { height: 100%; overflow: hidden; background: #e0aa3c; }
canvas { position: fixed; inset: 0; width: 100%; height: 100%; touch-action: none; }
ul { margin: 0; padding: 0; list-style: none; }

/* Words over the picture let the pointer through to it. */
main > header, .signs, .captions, .tags {
  position: fixed;
  pointer-events: none;
  font-variant-numeric: lining-nums tabular-nums;
}

/* The picture makes room for this above the wires, so its rows mustn't depend on the counts. */
main > header {
  inset: 0.3rem 1rem auto;
  display: grid;
  grid-template-columns: 1fr auto auto;
  white-space: nowrap;
  align-items: center;
  gap: 0 1rem;
  color: var(--ink);
  transition: color 2s;
}

main > header.after-dark { color: var(--paper); }

h1 { justify-self: start; margin: 0; font-size: clamp(1rem, 2.7vh, 1.6rem); font-style: italic; font-weight: 400; }
h1, .signs h2 { color: inherit; }

/* Its height is fixed, so counts that have to wrap in a very wide font still move nothing else. */
.census {
  display: flex;
  flex-wrap: wrap;
  align-content: center;
  gap: 0 1.1em;
  height: 1rem;
  font-size: clamp(0.68rem, 1.1vw, 1rem);
  line-height: 1.2;
}

.census li { margin: 0; }

.buttons { display: flex; pointer-events: auto; }
.buttons button { color: inherit; }

/* Any narrower, and the help would be too tall for a laptop. */
dialog { width: 42rem; max-width: calc(100vw - 2rem); background: var(--paper); }

/* The button has the focus, so a help that had to scroll to show it would open at its end. */
dialog footer { position: sticky; bottom: 0; background: var(--paper); box-shadow: 0 0.5rem 0 1rem var(--paper); }
dialog, dialog p { color: var(--ink); }

/* These lie on the boards that picture/lofts.stet paints. */
.signs { inset: 76% 0 auto; height: 4.2%; display: grid; grid-template: 100% / repeat(3, minmax(0, 1fr)); }

.signs li {
  display: flex;
  align-items: center;
  gap: 0 0.9em;
  margin: 0;
  padding: 0 0.7em;
  font-size: min(1.12vw, 3vh, 1.1rem);
  line-height: 1.15;
  white-space: nowrap;
  color: var(--paper);
}

.signs li:nth-child(2) { color: var(--ink); }
.signs h2 { margin: 0 auto 0 0; font-size: 1.1em; line-height: inherit; }

/* A notice goes beside a nest's caption if there's room, and otherwise above it and the lens. */
.captions { inset: auto 0 25.2%; display: flex; flex-wrap: wrap; justify-content: end; align-items: end; gap: 0 1rem; }

.notice {
  max-width: calc(100vw - 2rem);
  margin: 0 auto 0.8vh;
  padding: 0.35rem 1rem;
  border-radius: 1.1rem;
  text-align: center;
  color: var(--ink);
  background: #fff6e2dd;
}

/* This stands beside the lens that picture/close_up.stet paints, and keeps a notice off the marks that wait above it. */
.beside-lens { display: flex; align-items: end; min-height: calc(25vh + 1rem); margin-right: 22.6vh; }

.caption {
  position: relative;
  width: min(18.5em, 100vw - 23.6vh);
  padding: 0.5em 0.8em;
  border-radius: 0.6em;
  font-size: clamp(0.72rem, 1.1vw, 1rem);
  color: var(--ink);
  background: #fff6e2dd;
}

.caption h2 { margin: 0 0 0.2em; font-size: 1.05em; color: inherit; }
.caption p { margin: 0; }
.caption button { pointer-events: auto; }
.caption .icon { position: absolute; inset: 0.1em 0.1em auto auto; }

/* The caption grows upward, so down here the button stays put as the words change. */
.caption .whistle { display: flex; margin-top: 0.4em; font-size: 1em; color: var(--paper); background: var(--ink); }

/* These have the colors of the rings that picture/marks.stet paints. */
.tag { display: inline-block; width: 2.4em; border-radius: 0.65em; line-height: 1.3; text-align: center; color: white; }
.caption .tag { width: 2.1em; }
.tag.mother { background: #c8147d; }
.tag.father { background: #007d55; }

/* The ruler is a tag's size, which ride.stet has to know before there's a tag to measure. */
.tags, .tag-ruler { font-size: clamp(0.72rem, 1.1vw, 1rem); }
.tag-ruler { position: fixed; width: 2.4em; height: 1.3em; visibility: hidden; }

/* A tag's square corner points at its bird. */
.tags { inset: 0; }
.tags .tag { position: absolute; box-shadow: 0 0 0 1.5px var(--paper); border-bottom-left-radius: 0; }
.tags .leans-left { border-radius: 0.65em 0.65em 0; }
.tags .hangs { border-radius: 0 0.65em 0.65em; }
.tags .hangs.leans-left { border-radius: 0.65em 0 0.65em 0.65em; }

/* In the lens, a tag is centered on its place, and shrinks with the lens so as to stay inside. */
.tags .in-lens { translate: -50% -50%; width: 2.1em; border-radius: 0.65em; font-size: min(1em, 2.9vh); }

/* The boards are too narrow for one line, and tall enough for two. */
@media (max-aspect-ratio: 5/4) {
  .signs li { flex-wrap: wrap; align-content: center; gap: 0; padding: 0 0.5em; font-size: min(2.3vw, 1.6vh, 1.1rem); }
  .signs .beakful { order: 1; width: 100%; }
}

@media (max-width: 740px), (max-width: 840px) and (orientation: portrait) {
  main > header { grid-template: auto 1rem / 1fr auto; }
  h1 { font-size: min(5vw, 1.3rem); }
  .census { grid-area: 2 / span 2; }
}

/* The longest counts wouldn't fit on one row, so there are always two. */
@media (max-width: 29.99rem) {
  main > header { grid-template-rows: auto 1.75rem; }
  .census { display: grid; grid-template-columns: auto auto; justify-content: start; }
}
