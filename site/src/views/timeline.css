/* Whatever is tabbed to has to clear the names, which stay in sight. */
.scroller { overflow-x: auto; scroll-padding-left: var(--name-width); --name-width: 5rem; }
.timeline { position: relative; display: grid; gap: 6px; min-width: 62rem; }
.lane { display: grid; grid-template-columns: var(--name-width) 1fr; }

.name {
  position: sticky;
  left: 0;
  z-index: 3;
  display: grid;
  align-content: center;
  background: var(--card);
  font-weight: 600;
  line-height: 1.2;
}

/* A long name is cut to fit its track. "By room" has it in full. */
.name span { overflow: hidden; max-height: 2lh; overflow-wrap: anywhere; }
.name small { color: var(--muted-foreground); font-weight: 400; }

.hours { display: flex; color: var(--muted-foreground); font-size: 0.75rem; }
.hours span { flex: 1; padding-left: 4px; border-left: 1px solid var(--border); }

.track { position: relative; height: 3.1rem; }
.track > * { bottom: 0; }
.track:not(.unknown), .search, .band { forced-color-adjust: none; }
.unknown { display: flex; align-items: center; border: 1px dashed var(--muted-foreground); }

/* The words stay in sight, beside the room's name, wherever the day is scrolled to. */
.unknown span {
  position: sticky;
  left: var(--name-width);
  padding-inline: 0.6rem;
  color: var(--muted-foreground);
  font-size: 0.8rem;
}

.stretch { top: 0; background: var(--use); box-shadow: var(--edge); }

/* The ring is drawn apart from its stretch, so that it shows above the bookings. */
.stretch:focus-visible { outline: none; }

.stretch:focus-visible::after {
  content: "";
  position: absolute;
  inset: 0;
  z-index: 2;
  outline: 3px solid var(--foreground);
}

.count { background: var(--filled); pointer-events: none; }

.booking {
  top: 0;
  border: 1px solid var(--frame);
  border-radius: 3px;
  color: var(--on-use);
  pointer-events: none;
}

.booking span {
  display: block;
  overflow: hidden;
  padding: 1px 0 0 4px;
  font-size: 0.7rem;
  font-weight: 600;
  text-overflow: ellipsis;
  white-space: nowrap;
}

.booking.chosen { z-index: 1; outline: 3px solid var(--foreground); }
.freed { top: 0; background: var(--hatching); pointer-events: none; }
.lane.dimmed .track, .search-row .dimmed { opacity: 0.3; }

.track .rescue, .search {
  display: flex;
  align-items: center;
  justify-content: center;
  gap: 1px;
  overflow: hidden;
  height: 1.25rem;
  padding: 0;
  border-radius: 5px;
  font-size: 0.7rem;
  font-weight: 600;
}

.lane :global(svg) { flex: none; width: 0.7rem; height: 0.7rem; }

.track .rescue { bottom: 4px; box-shadow: 0 0 0 1px var(--card); }
.track .rescue, .search.rescued { background: var(--rescued); color: var(--card); }

.searches { min-height: 2.6rem; padding-top: 6px; border-top: 1px solid var(--border); }
.searches .name { align-content: start; }
.searches p { margin: 0.4rem 0; }
.search-row { position: relative; height: 1.45rem; }

.search {
  width: calc(100% - 1px);
  min-height: 0;
  background: var(--unrescued);
  color: var(--foreground);
}

.search:hover { filter: brightness(0.92); }
.search[aria-pressed="true"] { box-shadow: inset 0 0 0 2px var(--foreground); }

.overlay {
  position: absolute;
  inset: 1.3rem 0 0 var(--name-width);
  z-index: 2;
  pointer-events: none;
}

.band {
  top: 0;
  bottom: 0;
  border-inline: 1.5px solid var(--foreground);
  background: rgb(128 128 128 / 0.1);
}

@media (min-width: 1080px) {
  .sideways { display: none; }
}

/* Paper can't be scrolled or pointed at, so the day fits its width and the names wrap. */
@media print {
  .sideways { display: none; }
  .scroller { overflow: visible; }
  .timeline { min-width: 0; }
  .lane { break-inside: avoid; }
  .name { position: static; }
  .name span { max-height: none; }
  .track { height: auto; min-height: 3.6rem; }
  .lane :global(svg) { display: none; }

  .booking span {
    max-height: 100%;
    padding-left: 1px;
    line-height: 1.15;
    overflow-wrap: anywhere;
    white-space: normal;
  }
}
