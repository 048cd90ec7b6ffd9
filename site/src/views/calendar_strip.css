.calendar { display: grid; grid-template-columns: repeat(6, 1fr); gap: 0.5rem 0.9rem; }
.week { display: grid; grid-template: 1fr auto / repeat(5, minmax(0, 1fr)); }

.week small {
  grid-column: 1 / -1;
  margin-top: 2px;
  border-top: 1px solid var(--border);
  color: var(--muted-foreground);
  font-size: 0.72rem;
  text-align: center;
}

button {
  display: flex;
  flex-direction: column;
  justify-content: end;
  align-items: center;
  gap: 3px;
  min-width: 0;
  padding: 4px 0 2px;
  border-radius: 6px;
}

button:hover { background: var(--muted); }

button[aria-pressed="true"] {
  background: var(--vacant);
  box-shadow: inset 0 0 0 1.5px var(--foreground);
  font-weight: 700;
}

.squares {
  display: flex;
  flex-wrap: wrap-reverse;
  align-content: flex-start;
  gap: 1px;
  width: 23px;
  min-height: 3.5rem;
}

.squares i {
  width: 7px;
  height: 7px;
  border-radius: 1.5px;
  background: var(--unrescued);
  box-shadow: var(--edge);
  forced-color-adjust: none;
  transition: background 0.25s;
}

.squares .rescued { background: var(--rescued-mark); }
.weekday, .day-of-month { font-size: 0.72rem; }
.day-of-month { margin-top: -3px; line-height: 1; }

@media (max-width: 960px) { .calendar { grid-template-columns: repeat(3, 1fr); } }
@media (max-width: 520px) { .calendar { grid-template-columns: repeat(2, 1fr); } }
