@import "stet/look";

@palette { color: #0b7a55; gray: warm }

:root {
  --font-heading: "Iowan Old Style", "Palatino Linotype", Charter, Georgia, "Liberation Serif", serif;
  --paper: light-dark(#f6f3ee, #151413);

  /* Warm colors are waste, cool ones are use, and green is kept for what a policy wins back. */
  --proper: light-dark(#a9c4de, #6f97bd);
  --no-show: light-dark(#f5806b, #ec7763);
  --left-early: light-dark(#f9cd74, #dfb458);
  --unbooked: light-dark(#c9aee8, #a688cf);
  --vacant: light-dark(#efece6, #2e2c29);
  --waste-text: light-dark(#bb3a22, #ff9480);
  --failed: light-dark(#2a2730, #ece8e1);
  --rescued: light-dark(#0b7a55, #4cd9a0);
  --rescued-mark: #17b87c;
  --unrescued: light-dark(#d5d1d8, #55515a);

  --hatching: repeating-linear-gradient(135deg, rgb(255 255 255 / 0.72) 0 4px, rgb(255 255 255 / 0.4) 4px 8px);
  --filled: rgb(20 45 85 / 0.38);
  --frame: light-dark(#45404d, #f4f1ec);
  --on-use: #1c1a20;
}

html, body { background: var(--paper); }

/* Whatever is scrolled to, or tabbed to, has to clear the dock at its tallest. */
html { scroll-padding-bottom: 12rem; }

h1, h2 { font-family: var(--font-heading); }

main {
  display: grid;
  grid-template-columns: minmax(0, 1fr);
  gap: 1rem;
  max-width: 78rem;
  margin: 0 auto;
  padding: 0.8rem clamp(0.6rem, 2.5vw, 2rem) 0;
}

/* A file's names can be of any length, with nowhere to break. */
main p, .key, dl { overflow-wrap: anywhere; }

.charts, .details { display: grid; grid-template-columns: minmax(0, 1fr); gap: 1rem; }

/* A brush can shorten the page. With a window's height below the heat map, that never scrolls it. */
.details { align-content: start; min-height: 100vh; }

@media (min-width: 960px) {
  .charts { grid-template-columns: minmax(0, 4fr) minmax(0, 3fr); }
  .charts > :first-child { grid-row: span 2; }
}

.use-proper { --use: var(--proper); }
.use-no_show { --use: var(--no-show); }
.use-left_early { --use: var(--left-early); }
.use-unbooked { --use: var(--unbooked); }
.use-vacant { --use: var(--vacant); }

.key {
  display: flex;
  flex-wrap: wrap;
  gap: 0.3rem 1.1rem;
  margin: 0;
  padding: 0;
  color: var(--muted-foreground);
  font-size: 0.78rem;
  list-style: none;
}

.key li { display: flex; align-items: center; gap: 0.35rem; margin: 0; }

.swatch {
  display: inline-block;
  flex: none;
  width: 0.8rem;
  height: 0.8rem;
  border-radius: 3px;
  background: var(--use);
  box-shadow: var(--edge, inset 0 0 0 1px rgb(128 128 128 / 0.2));
  forced-color-adjust: none;
}

.footnote { margin: 0; color: var(--muted-foreground); font-size: 0.78rem; }

/* In high contrast, each chart keeps its marks' own colors, and the words take the person's. */
@media (forced-colors: active) {
  /* This gray shows against both black and white, where the paler marks wouldn't. */
  :root { --edge: inset 0 0 0 1px gray; }

  /* The look would fill a chosen button with a color that its chart can't be read against. */
  .plain[aria-pressed="true"] { background: Canvas; color: CanvasText; }
  main button.plain[aria-pressed="true"] { box-shadow: inset 0 0 0 3px Highlight; }
}

@media print {
  /* The charts are backgrounds, which a browser otherwise leaves out. */
  :root { --paper: #fff; print-color-adjust: exact; }

  /* At this size, a sheet has room for the table's columns and the timeline's names. */
  html, body { font-size: 12px; }
  .details { min-height: 0; }
}
