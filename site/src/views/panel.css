.panel {
  display: flex;
  flex-direction: column;
  gap: 0.9rem;
  min-width: 0;
  padding: 1.1rem 1.25rem 1.25rem;
  border: 1px solid var(--border);
  border-radius: 14px;
  background: var(--card);
  scroll-margin-top: 1rem;
}

h2 { margin: 0; font-size: 1.3rem; }
p { margin: 0.15rem 0 0; color: var(--muted-foreground); font-size: 0.85rem; }

@media (max-width: 640px) {
  .panel { padding: 0.9rem 0.8rem; }
}

@media print { .panel { break-inside: avoid; } }
