.board { position: relative; height: 100% }

.surface {
  position: absolute;
  inset: 0;
  overflow: clip;
  background-color: var(--paper);
  background-image:
    linear-gradient(var(--paper-line) 1px, transparent 1px),
    linear-gradient(90deg, var(--paper-line) 1px, transparent 1px);
  cursor: grab;
  touch-action: none;
  user-select: none;
}

.drawing { position: absolute; top: 0; left: 0; transform-origin: 0 0 }
svg { position: absolute; width: 1px; height: 1px; max-width: none; overflow: visible; pointer-events: none }

.wire { color: var(--wire) }
.wire.expires { color: var(--expiry) }
.wire path { fill: none; stroke: currentColor; stroke-width: 1.8 }
.wire.blamed { color: var(--conflict) }
.wire.blamed path { stroke-width: 3.5 }
.about-safety .wire.blamed path { stroke-dasharray: 9 4 }
.drawing:has(.blamed) .wire:not(.blamed) { opacity: 0.4 }
.wire .arrow { fill: currentColor; stroke: none }

.loose { fill: none; stroke: var(--primary-text); stroke-width: 2.5; stroke-dasharray: 6 5 }

.blank {
  position: absolute;
  inset: 0;
  display: grid;
  gap: 0.3rem;
  place-content: center;
  max-width: none;
  margin: 0;
  padding: 1rem;
  color: var(--muted-foreground);
  text-align: center;
  pointer-events: none;
}

.blank b { color: var(--foreground); font: 700 1.4rem var(--font-heading) }

.tools {
  position: absolute;
  right: 0.6rem;
  bottom: 0.6rem;
  display: flex;
  border: 1px solid var(--border);
  border-radius: var(--radius);
  background: var(--sheet);
}
