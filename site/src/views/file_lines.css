.lines :global(:is(td.reason, td.contents)) { overflow-wrap: anywhere; white-space: normal; }
