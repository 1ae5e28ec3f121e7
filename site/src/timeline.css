.timeline {
  --name-width: 11rem;
  --dates-width: 9.5rem;
  position: relative;
  padding-block: 1.5rem 1.3rem;
  overflow: clip;
  font-size: 0.85rem;
}

.calendar {
  position: absolute;
  inset: 0 var(--dates-width) 0 var(--name-width);
  pointer-events: none;
}

.tick, .today {
  position: absolute;
  inset-block: 0;
  padding: 0.15rem 0.3rem;
  border-left: 1px solid var(--border);
  color: var(--muted-foreground);
  font-size: 0.75rem;
}

.today {
  z-index: 1;
  top: 1.3rem;
  padding: 0;
  border-left: 1.5px solid var(--foreground);
}

.today b {
  position: absolute;
  bottom: 0.1rem;
  translate: -50%;
  padding: 0 0.35rem;
  border-radius: 3px;
  background: var(--foreground);
  color: var(--background);
  font-size: 0.7rem;
  line-height: 1.1rem;
}

ol { margin: 0; padding: 0; list-style: none }

li {
  display: grid;
  grid-template-columns: var(--name-width) 1fr var(--dates-width);
  align-items: center;
  margin: 0;
}

li:hover, li.selected { background: color-mix(in srgb, var(--kind) 9%, transparent) }
li.selected .name { font-weight: 700 }

.name { display: block; padding-inline: 1rem 0.5rem; text-align: start; overflow: hidden; text-overflow: ellipsis; white-space: nowrap }

.dates {
  display: flex;
  gap: 0.25rem;
  align-items: center;
  justify-content: end;
  padding-inline: 0.5rem 1rem;
  font-variant-numeric: tabular-nums;
  text-align: end;
}

.track { position: relative; height: 1.9rem; overflow: hidden }
.track > span { position: absolute; top: 50%; translate: 0 -50% }

.window, .untried {
  min-width: 4px;
  height: 0.95rem;
  border-radius: 4px;
  background: var(--kind);
  transition: left 0.15s, width 0.15s;
}

.with-safe { --dates-width: 12.5rem }
.with-safe li { padding-block: 0.1rem; line-height: 1.2 }
.safe-window { min-width: 4px; height: 0.4rem; border: 2px solid var(--fits); border-top: 0; transition: left 0.15s, width 0.15s }
.track > .safe-window { top: calc(50% + 0.74rem) }
.safe-dates { padding-right: 1rem; color: var(--risk); font-size: 0.78rem; font-weight: 600; text-align: end; overflow-wrap: anywhere }
.safe-dates.safe { color: var(--fits) }

.untried { opacity: 0.18 }
.endless { mask-image: linear-gradient(to left, transparent, black 3rem) }
.pinned .window { height: 1.2rem; border-radius: 2px; background: var(--foreground) }
.turnaround { height: 3px; background: var(--kind); opacity: 0.55; transition: left 0.15s }
.pinned :is(.window, .turnaround) { transition: none }
.life {
  height: 0.6rem;
  border-right: 2px solid var(--expiry);
  background: repeating-linear-gradient(-55deg, color-mix(in srgb, var(--expiry) 55%, transparent) 0 2px, transparent 2px 5px);
}

.deadline { display: flex; margin-left: -2px; color: var(--conflict) }

.track input {
  position: absolute;
  z-index: 2;
  inset-block: 0;
  min-width: 10px;
  height: 100%;
  min-height: 0;
  margin: 0;
  padding: 0;
  appearance: none;
  opacity: 0;
  cursor: ew-resize;
  touch-action: pan-y;
}

.track input::-webkit-slider-thumb { width: 4px; height: 1.9rem; border: 0; appearance: none }
.track input::-moz-range-thumb { width: 4px; height: 1.9rem; border: 0 }
.track:has(input:focus-visible) { outline: 2px solid var(--ring); outline-offset: -2px; border-radius: 4px }

.legend {
  --kind: var(--wire);
  display: flex;
  flex-wrap: wrap;
  gap: 0.1rem 1.1rem;
  justify-content: center;
  max-width: none;
  margin: 0;
  padding: 0.2rem 1rem 0.4rem;
  color: var(--muted-foreground);
  font-size: 0.75rem;
}

.legend span { display: flex; gap: 0.35rem; align-items: center }
.legend i { width: 1.4rem; max-height: 0.6rem }
.legend :global(svg) { color: var(--conflict) }

.trial { display: flex; gap: 0.5rem; align-items: center; justify-content: end; min-height: 2.2rem; font-size: 0.85rem }
.trial button { flex: none }

@media screen and (width > 600px) {
  .with-safe :is(.name, .track), .with-safe .dates:last-child { grid-row: span 2 }
}

@media screen and (max-width: 600px) {
  .safe-dates { grid-area: 2 / 1 / 3 / 3 }
  li { grid-template-columns: 1fr auto; padding-top: 0.3rem }
  .track { grid-area: 3 / 1 / 4 / 3; margin-inline: 1rem 1.6rem }
  .name, .dates, .safe-dates { z-index: 2 }
  .today { border-left: 1px dotted var(--muted-foreground) }
  .trial { width: 100%; min-height: 3rem }
  .trial span { flex: 1 }
  .calendar { inset-inline: 1rem 1.6rem }
}
