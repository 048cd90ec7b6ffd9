.overview {
  display: grid;
  grid-template-columns: repeat(auto-fit, minmax(min(100%, 28rem), 1fr));
  gap: 1rem 3rem;
  align-items: center;
  margin-bottom: 0.25rem;
}

/* The height is reserved, or the heat map would jump under a drag as the sentence rewraps. */
.finding {
  min-height: 3lh;
  margin: 0;
  font-family: var(--font-heading);
  font-size: clamp(1.4rem, 2.4vw, 1.9rem);
  line-height: 1.2;
}

.waste { color: var(--waste-text); }

.division { --bar-height: 1.5rem; --vacant: light-dark(#e2ddd3, #3a3733); }
dl { display: flex; flex-wrap: wrap; justify-content: space-between; gap: 0.5rem 1rem; margin: 0.6rem 0 0; }
dt { display: flex; align-items: center; gap: 0.35rem; color: var(--muted-foreground); font-size: 0.8rem; }
dd { margin: 0; font-size: 1.1rem; font-weight: 600; font-variant-numeric: tabular-nums; }
dd small { color: var(--muted-foreground); font-size: 0.8rem; font-weight: 400; }
