/* The days' column has a fixed width, since a drag can turn one of them bold. */
.map {
  display: grid;
  flex: 1;
  grid-template: ". hours" auto "days cells" minmax(clamp(13rem, 38vw, 19rem), 1fr) / 2.1rem minmax(0, 1fr);
  gap: 2px 4px;
}

.hours { display: grid; grid-area: hours; grid-auto-flow: column; grid-auto-columns: 1fr; }
.days { display: grid; grid-area: days; }

.map button {
  padding: 0.2rem;
  border-radius: 5px;
  color: var(--muted-foreground);
  font-size: 0.75rem;
  text-align: start;
}

.map button:hover { background: var(--muted); }
.map button[aria-pressed="true"] { color: var(--foreground); font-weight: 700; }

/* The cells touch, so that a position in this box converts exactly to a row and a column. */
.cells {
  position: relative;
  display: grid;
  grid-area: cells;
  grid-template: repeat(5, minmax(0, 1fr)) / repeat(10, minmax(0, 1fr));
  border-radius: 6px;
  cursor: crosshair;
  touch-action: none;
  user-select: none;
}

.cell {
  display: grid;
  container-type: size;
  place-content: center;
  border: 1.5px solid var(--card);
  border-radius: 7px;
  background: color-mix(in oklab, var(--hot) var(--heat), var(--cold));
  forced-color-adjust: none;
}

.map, .key {
  --hot: light-dark(#ee5a3f, #f06a50);
  --cold: light-dark(#fdf4ea, #2a2522);
  --won: #17b87c;
  --lost: #2a2730;
}

.outside { opacity: 0.35; }

.disc {
  display: grid;
  width: calc(17px + (min(88cqmin, 3rem) - 17px) * var(--size));
  aspect-ratio: 1;
  padding: calc(1px + 8cqmin * var(--size));
  border-radius: 50%;
  background: conic-gradient(var(--won) var(--share), var(--lost) 0);
  box-shadow: 0 0 0 1px #fff;
}

.disc b {
  display: grid;
  place-content: center;
  border-radius: 50%;
  background: #fff;
  color: var(--lost);
  font-size: clamp(0.6rem, 24cqmin, 0.8rem);
  line-height: 1;
}

.outline {
  position: absolute;
  inset: 0;
  border: 2px solid var(--foreground);
  border-radius: 7px;
  pointer-events: none;
}

.ramp { width: 2.4rem; background: linear-gradient(to right, var(--cold), var(--hot)); }

.sample {
  border: 3px solid var(--lost);
  border-radius: 50%;
  background: #fff;
  box-shadow: 0 0 0 1px #fff;
}

.sample.rescued { border-color: var(--won); }

/* Chromium prints the outline in the wrong place, unless the cells are one unbreakable box. */
@media print { .cells { contain: size; } }
