.use-bar { display: flex; height: var(--bar-height, 1.1rem); overflow: hidden; border-radius: 4px; }
.use-bar span { background: var(--use); }

@media (prefers-reduced-motion: no-preference) {
  .use-bar span { transition: width 0.25s; }
}
