section { padding: 0.5rem 0.25rem 1rem; }
h2 { margin: 0 0 0.6rem; font-size: 1.1rem; }

dl {
  display: grid;
  grid-template-columns: repeat(auto-fit, minmax(10rem, 1fr));
  gap: 0.7rem 1.5rem;
  margin: 0;
  font-size: 0.82rem;
}

dt { display: flex; align-items: center; gap: 0.35rem; color: inherit; font-weight: 600; }
dd { margin: 0; color: var(--muted-foreground); }
p { max-width: 60rem; margin: 0.7rem 0 0; color: var(--muted-foreground); font-size: 0.82rem; }
b { color: var(--foreground); font-weight: 600; }

@media print { section { break-inside: avoid; } }
