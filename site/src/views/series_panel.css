.summary { margin: 0; font-size: 1.05rem; }
.summary strong { white-space: nowrap; }

@media (max-width: 640px) {
  .end { flex: 1; justify-content: space-between; gap: 0.4rem; }
  .end button { padding-inline: 0.55rem; font-size: 0.82rem; }
}
