.name {
  height: auto;
  color: var(--foreground);
  font-weight: 600;
  text-align: start;
  text-decoration: underline dotted;
  white-space: normal;
}

/* A file's long names wrap, so that they never push the figures out of sight. */
.series-table :global(:is(td.series, td.holds)) { overflow-wrap: anywhere; white-space: normal; }

.name[aria-pressed="true"] {
  padding-inline: 0.35rem;
  border-radius: 4px;
  background: var(--foreground);
  color: var(--card);
  text-decoration: none;
}

.series-table :global(tr:not(:hover)) { --row-background: var(--card); }
.series-table :global(th) { background: var(--card); }

.meetings {
  display: inline-flex;
  flex-wrap: wrap;
  align-items: center;
  gap: 3px;
  width: 17.3rem;
  vertical-align: middle;
}

.meetings small {
  width: 7.5rem;
  margin-inline-start: 0.5rem;
  color: var(--muted-foreground);
  text-align: start;
}

.meetings .abandoned { color: var(--waste-text); font-weight: 600; }

.meeting {
  width: 1.15rem;
  height: 1.15rem;
  min-height: 0;
  padding: 0;
  border-radius: 50%;
  background: var(--proper);
  forced-color-adjust: none;
}

.meeting.missed { border: 3px solid var(--no-show); background: none; }
.meeting:hover { outline: 1.5px solid var(--foreground); }

.meter { display: inline-flex; width: 6rem; height: 0.55rem; margin-inline-end: 0.4rem; }
.meter i { border-radius: 2px; background: var(--failed); forced-color-adjust: none; }
b { display: inline-block; min-width: 1.8rem; }

.cancel { display: inline-flex; align-items: center; gap: 0.5rem; font-weight: 400; }

@media (max-width: 1120px) {
  .host { display: block; font-weight: 400; }
  .meter { display: none; }
  .meetings { width: 8.2rem; }
  .meetings small { width: 100%; margin: 0; }
}

@media screen and (max-width: 768px) { .meetings { width: 100%; } }

/* Below this range the rows become cards, which keep their labels in the padding. */
@media (min-width: 769px) and (max-width: 1120px) {
  .series-table :global(:is(th, td)) { padding-inline: 0.4rem; }
}

@media print { .cancel { white-space: nowrap; } }
