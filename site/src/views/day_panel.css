.calendar { display: flex; flex-wrap: wrap; gap: 0.5rem 1.1rem; }
.week { display: grid; grid-template-columns: repeat(5, 1fr); gap: 2px; flex: 1 1 8.5rem; }
.week small { grid-column: 1 / -1; color: var(--muted-foreground); font-size: 0.72rem; }

.week button {
  height: 2rem;
  padding: 0;
  border-radius: 5px;
  background: linear-gradient(to top, var(--day-fill) var(--fill), var(--vacant) var(--fill));
  font-size: 0.75rem;
  text-align: center;
  --day-fill: color-mix(in oklab, var(--failed) 20%, var(--vacant));
}

.week button:hover { box-shadow: inset 0 0 0 1px var(--foreground); }
.week button[aria-pressed="true"] { background: var(--foreground); color: var(--card); font-weight: 600; }

.headcount { background: linear-gradient(to top, var(--filled) 55%, var(--proper) 55%); }
