.gauge {
  position: relative;
  height: 100%;
  background: repeating-linear-gradient(135deg, var(--hatch) 0 1.5px, transparent 1.5px 7px);
  print-color-adjust: exact;
}

.room { background: var(--room); print-color-adjust: exact }
.room.stale { background: var(--stale-room) }
.solid { background: var(--structure); print-color-adjust: exact }
.gauge > * { position: absolute; inset-inline: 0 }
.gauge > .room { bottom: 0; border-top: 3px solid var(--sure) }
.gauge > .room.stale { border-color: var(--doubtful) }
.gauge > .solid { top: 0; border-bottom: 3px solid var(--too-low) }

/* What hangs is drawn as strands, and what's rigid as a slab. */
.gauge.wire > .solid {
  background: repeating-linear-gradient(0deg, var(--card) 0 5px, var(--structure) 5px 8px);
}

.tick { position: absolute; inset-inline: 0; border-top: 1px solid var(--border) }

.tick span {
  position: absolute;
  right: calc(100% + 0.4rem);
  translate: 0 -50%;
  color: var(--muted-foreground);
  font-size: 0.75rem;
  white-space: nowrap;
}

.key { display: flex; flex-wrap: wrap; gap: 0.2rem 1.1rem; margin: 0; padding: 0; list-style: none }
.key li { display: flex; align-items: center; gap: 0.4rem; margin: 0; font-size: 0.8rem }
.swatch { width: 0.9rem; height: 0.9rem; border: 1px solid var(--hatch); border-radius: 3px }
