.dock {
  position: sticky;
  bottom: 0;
  z-index: 10;
  display: grid;
  gap: 0.5rem;
  padding: 0.6rem 1.25rem;
  border: 1px solid rgb(255 255 255 / 0.14);
  border-bottom: 0;
  border-radius: 14px 14px 0 0;
  background: #211f26;
  color: #f4f1ec;
  box-shadow: 0 6px 24px rgb(0 0 0 / 0.25);
  color-scheme: dark;
}

.chips {
  display: flex;
  align-items: center;
  gap: 0.4rem;
  overflow-x: auto;
  font-size: 0.82rem;
  white-space: nowrap;
}

.chips button { flex: none; width: auto; color: inherit; outline-offset: -2px; }
.clear { margin-inline-start: auto; padding: 0.2rem 0.3rem; text-decoration: underline; }

.filter-chip {
  display: flex;
  align-items: center;
  gap: 0.3rem;
  padding: 0.2rem 0.4rem 0.2rem 0.65rem;
  border-radius: 1rem;
  background: rgb(255 255 255 / 0.16);
}

.filter-chip span { overflow: hidden; max-width: 12rem; text-overflow: ellipsis; white-space: nowrap; }
.filter-chip:hover { background: rgb(255 255 255 / 0.28); }

.controls { display: flex; flex-wrap: wrap; align-items: center; gap: 0.3rem 3rem; }
label { flex: 1 1 22rem; gap: 0.15rem; color: inherit; font-weight: 400; }
label strong { color: var(--rescued); white-space: nowrap; }
input { width: 100%; margin: 0; accent-color: var(--rescued); }

.results { display: grid; grid-template-columns: auto 1fr auto; column-gap: 0.5rem; }
.results p { align-items: center; gap: 0.5rem; margin: 0; }
.gain { display: grid; grid-column: span 2; grid-template-columns: subgrid; }
.cost { display: flex; padding-inline-start: 1rem; }
.results span { width: 8.5rem; font-size: 0.82rem; line-height: 1.2; }

/* A long room name mustn't make the dock any taller. Below this width, even a short one needs to. */
@media (min-width: 320px) {
  .gain span { display: -webkit-box; overflow: hidden; -webkit-box-orient: vertical; -webkit-line-clamp: 3; }
}

/* The widths are fixed so that the slider doesn't move under the pointer as the numbers change. */
.results strong {
  width: max(3ch, var(--digits) * 1ch);
  font-size: 1.9rem;
  font-variant-numeric: tabular-nums;
  line-height: 1;
  text-align: end;
}

/* This line keeps its height when it's empty, for the same reason. */
.elsewhere { grid-area: 2 / 2 / auto / -1; height: 1lh; font-size: 0.82rem; line-height: 1.2; }

.gain strong { color: var(--rescued); }
.cost strong { color: var(--waste-text); }

@media (max-width: 640px) {
  .dock { padding: 0.5rem 0.75rem; font-size: 0.82rem; }
  .results { flex: 1; }
  .cost { padding: 0; }
  .results strong { width: auto; font-size: 1.4rem; }
  .gain span { width: auto; max-width: 6.8rem; }
  .cost span { width: 5.6rem; }
  .results span, .elsewhere { font-size: 0.75rem; }
}

/* On paper it goes above the figures that its wait and filters decide, where it covers nothing. */
@media print {
  .dock {
    position: static;
    grid-row: 3;
    border: 1px solid var(--border);
    border-radius: 14px;
    background: none;
    color: var(--foreground);
    box-shadow: none;
    color-scheme: light;
    break-inside: avoid;
  }

  .chips { flex-wrap: wrap; }
  .chips .filter-chip { max-width: 100%; height: auto; background: var(--vacant); }
  .filter-chip span { max-width: none; overflow-wrap: anywhere; white-space: normal; }
  .gain span { display: block; }
  .clear { display: none; }
}
