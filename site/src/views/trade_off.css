/* On the narrowest phones, a file's thousands have to be scrolled to. */
.notches { display: flex; overflow-x: auto; --unit: calc(9rem / var(--range)); }

button {
  display: grid;
  flex: 1;
  grid-template-columns: 100%;
  gap: 0;
  padding: 0.3rem 0;
  outline-offset: -2px;
  border-radius: 8px;
  font-size: 0.82rem;
  text-align: center;
}

button:hover { background: var(--muted); }
button[aria-pressed="true"] { box-shadow: inset 0 0 0 1.5px var(--foreground); font-weight: 700; }

.above, .below {
  display: flex;
  flex-direction: column;
  align-items: center;
  font-variant-numeric: tabular-nums;
}

.above {
  justify-content: end;
  height: calc(var(--most-rescued) * var(--unit) + 1lh);
  color: var(--rescued);
}

.below { height: calc(var(--most-late) * var(--unit) + 1lh); color: var(--waste-text); }
.wait { padding: 0.15rem 2px; border-block: 1px solid var(--border); white-space: nowrap; }

button i { flex: none; width: 62%; height: calc(var(--count) * var(--unit)); forced-color-adjust: none; }
button[aria-pressed="false"] i { opacity: 0.55; }
.rescued-bar { border-radius: 3px 3px 0 0; background: var(--rescued-mark); }
.late-bar { border-radius: 0 0 3px 3px; background: var(--no-show); }

@media (max-width: 640px) {
  button { font-size: 0.68rem; }
}

@media (forced-colors: active) { button[aria-pressed="false"] i { opacity: 1; } }
