.scroller { overflow-x: auto; }
.timeline { position: relative; display: grid; gap: 6px; min-width: 62rem; --name-width: 5rem; }
.lane { display: grid; grid-template-columns: var(--name-width) 1fr; }

.name {
  position: sticky;
  left: 0;
  z-index: 3;
  display: grid;
  align-content: center;
  background: var(--card);
  font-weight: 600;
  line-height: 1.2;
}

.name small { color: var(--muted-foreground); font-weight: 400; }

.hours { display: flex; color: var(--muted-foreground); font-size: 0.75rem; }
.hours span { flex: 1; padding-left: 4px; border-left: 1px solid var(--border); }

.track { position: relative; height: 3.1rem; }
.track > * { position: absolute; bottom: 0; }
.stretch { top: 0; background: var(--use); }
.count { background: var(--filled); pointer-events: none; }

.booking {
  top: 0;
  border: 1px solid var(--frame);
  border-radius: 3px;
  color: var(--on-use);
  pointer-events: none;
}

.booking span {
  display: block;
  overflow: hidden;
  padding: 1px 0 0 4px;
  font-size: 0.7rem;
  font-weight: 600;
  text-overflow: ellipsis;
  white-space: nowrap;
}
