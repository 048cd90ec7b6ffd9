header, hgroup { display: flex; flex-wrap: wrap; align-items: center; gap: 0.2rem 1rem; }

header {
  justify-content: space-between;
  padding-bottom: 0.6rem;
  border-bottom: 1px solid var(--border);
}

hgroup { flex: 1 1 24rem; row-gap: 0; }
.actions { display: flex; flex-wrap: wrap; gap: 0.3rem; }

h1 { display: flex; align-items: center; gap: 0.5rem; margin: 0; font-size: 1.35rem; }
p { margin: 0; color: var(--muted-foreground); font-size: 0.85rem; }

/* The mark is a booking that has been released, as the timeline draws one. */
.mark {
  width: 1.9rem;
  height: 1.2rem;
  border: 1.5px solid var(--foreground);
  border-radius: 4px;
  background: linear-gradient(to right, var(--no-show) 30%, transparent 30%), var(--hatching), var(--no-show);
  forced-color-adjust: none;
}
