.overview {
  display: grid;
  grid-template-columns: repeat(auto-fit, minmax(min(100%, 28rem), 1fr));
  gap: 1rem 2.5rem;
  align-items: center;
  margin-bottom: 0.25rem;
}

/* The height is reserved, or the heat map would jump under a drag as the sentence rewraps. */
.finding {
  min-height: 3lh;
  margin: 0;
  font-family: var(--font-heading);
  font-size: clamp(1.4rem, 2.4vw, 1.9rem);
  line-height: round(1.2em, 1px);
}

.waste { color: var(--waste-text); }

.division { --bar-height: 1.5rem; --vacant: light-dark(#e2ddd3, #3a3733); }

dl {
  display: grid;
  grid-template-columns: repeat(auto-fit, minmax(6.6rem, 1fr));
  gap: 0.5rem 0;
  margin: 0.5rem 0;
  white-space: nowrap;
}

dt {
  display: flex;
  align-items: center;
  gap: 0.3rem;
  color: var(--muted-foreground);
  font-size: 0.78rem;
}

dd { margin: 0; font-size: 1.1rem; font-weight: 600; font-variant-numeric: tabular-nums; }
dd small { color: var(--muted-foreground); font-size: 0.8rem; font-weight: 400; }

/* This height is reserved too, since the link may take one line or two. */
.lead {
  display: block;
  min-height: 2lh;
  color: var(--waste-text);
  font-size: 0.88rem;
  font-weight: 600;
}
