.overview {
  display: grid;
  grid-template-columns: repeat(auto-fit, minmax(min(100%, 28rem), 1fr));
  gap: 1rem 2.5rem;
  align-items: center;
  margin-bottom: 0.25rem;

  /* The browser would scroll the page, heat map and all, to follow a word that rewraps. */
  overflow-anchor: none;
}

.reserved { display: grid; }
.reserved > * { grid-area: 1 / 1; margin: 0; }
.longest { visibility: hidden; }

.headline {
  font-family: var(--font-heading);
  font-size: clamp(1.4rem, 2.4vw, 1.9rem);
  line-height: round(1.2em, 1px);
}

.waste { color: var(--waste-text); }

.division { --bar-height: 1.5rem; --vacant: light-dark(#e2ddd3, #3a3733); }

dl {
  display: grid;
  grid-template-columns: repeat(auto-fit, minmax(6.6rem, 1fr));
  gap: 0.5rem 0;
  margin: 0.5rem 0;
  white-space: nowrap;
}

dt {
  display: flex;
  align-items: center;
  gap: 0.3rem;
  color: var(--muted-foreground);
  font-size: 0.78rem;
}

dd { margin: 0; font-size: 1.1rem; font-weight: 600; font-variant-numeric: tabular-nums; }
dd small { color: var(--muted-foreground); font-size: 0.8rem; font-weight: 400; }

.onward { font-size: 0.88rem; font-weight: 600; overflow-wrap: anywhere; }
.lead { color: var(--waste-text); }
