.lines { margin-bottom: 0.5rem; }
.lines :global(:is(td.reason, td.contents)) { overflow-wrap: anywhere; white-space: normal; }

@media (min-width: 769px) { .lines :global(td.reason) { min-width: 14rem; } }

/* Here the rows become cards, whose first cell has no label. */
@media (max-width: 768px) { .lines :global(td.line-number)::before { content: "Line "; display: inline; } }
