.use-bar { display: flex; height: var(--bar-height, 1.1rem); overflow: hidden; border-radius: 4px; }
.use-bar span { background: var(--use); box-shadow: var(--edge); forced-color-adjust: none; }
