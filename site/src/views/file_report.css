section { margin-block: -0.9rem -0.3rem; font-size: 0.85rem; }
p { margin: 0.4rem 0; }
p:empty { margin: 0; }
section :global(summary) { padding-block: 0.35rem; }
