.rows { display: grid; margin: -0.4rem -0.4rem -0.3rem; }

.headings, .bar-row {
  display: grid;
  grid-template-columns: 6.6rem minmax(0, 1fr) 3.8rem 3.4rem;
  align-items: center;
  gap: 0.5rem;
  padding: 0.22rem 0.4rem;
}

.headings {
  padding-block: 0;
  color: var(--muted-foreground);
  font-size: 0.7rem;
  line-height: 1.1;
  text-align: end;
}

.headings :first-child { grid-column: 3; }

.bar-row { width: 100%; border-radius: 6px; font-size: 0.88rem; }
.bar-row:hover { background: var(--muted); }
.bar-row[aria-pressed="true"] { box-shadow: inset 0 0 0 1.5px var(--foreground); }
.has-choice .bar-row[aria-pressed="false"]:not(:hover) { opacity: 0.55; }

.title { font-weight: 600; overflow-wrap: anywhere; text-align: start; white-space: normal; }
.title small { color: var(--muted-foreground); font-size: 0.75rem; font-weight: 400; white-space: nowrap; }
.empty-time, .failed, .rescued { font-variant-numeric: tabular-nums; text-align: end; }
.empty-time { color: var(--waste-text); font-weight: 600; }
.rescued { color: var(--rescued); font-weight: 600; }

.with-rescues { container-type: inline-size; }
.with-rescues > * { grid-template-columns: 6.6rem minmax(0, 1fr) 3.8rem 3.4rem 3rem; }

/* Three figures leave no room for a bar beside them, so it goes below. */
@container (max-width: 24rem) {
  .with-rescues > * { grid-template-columns: minmax(0, 1fr) 3.8rem 3.4rem 3rem; row-gap: 0; }
  .headings :first-child { grid-column: 2; }
  .bar-row > :global(.use-bar) { grid-area: 2 / 1 / auto / -1; --bar-height: 0.6rem; }
}
