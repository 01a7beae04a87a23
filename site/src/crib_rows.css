.stops { margin: 0; padding: 0; list-style: none }

.stop {
  display: grid;
  gap: 0.6rem;
  margin: 0;
  padding: 1rem 0;
  border-top: 1px solid var(--border);
  break-inside: avoid;
}

.stop:first-child { padding-top: 0; border-top: 0 }
.stop > header { display: flex; align-items: center; gap: 0.7rem }
.stop-name { flex: 1; min-width: 0; overflow-wrap: anywhere }
.stop-name h3 { margin: 0; font-size: 1.05rem }
.stop-name a { color: inherit; text-decoration-color: var(--hatch) }
.stop-name small { display: flex; align-items: center; gap: 0.35rem; color: var(--muted-foreground) }

.stop-number {
  display: grid;
  flex: none;
  place-items: center;
  width: 2rem;
  height: 2rem;
  border: 2px solid currentColor;
  border-radius: 0.4rem 0.4rem 1rem 1rem;
  font-weight: 800;
}

.order {
  padding: 0.3rem 0.7rem;
  border-radius: 0.35rem;
  background: var(--tone);
  color: var(--background);
  font-size: 0.85rem;
  letter-spacing: 0.04em;
  text-transform: uppercase;
  white-space: nowrap;
  print-color-adjust: exact;
}

.lanes {
  display: grid;
  grid-template-columns: repeat(auto-fill, minmax(14.5rem, 1fr));
  gap: 0.5rem;
  margin: 0;
  padding: 0;
  list-style: none;
}

.lane {
  display: grid;
  align-content: start;
  gap: 0.1rem;
  margin: 0;
  padding: 0.5rem 0.7rem;
  border: 2px solid transparent;
  border-radius: var(--radius);
  background: var(--wash);
}

.lane.picked { border-color: var(--tone) }
.lane strong { display: flex; align-items: center; gap: 0.35rem; color: var(--tone) }
.lane-head { display: flex; justify-content: space-between; gap: 0.5rem; font-size: 0.8rem }
.lane-head > :first-child { font-weight: 700 }
.bounds, .lane small { color: var(--muted-foreground) }

@media print {
  .stop { gap: 0.3rem; padding: 0.45rem 0 }
  .lanes { grid-template-columns: repeat(3, 1fr) }
  .lane { gap: 0; padding: 0.2rem 0.5rem; border-color: var(--border) }
}
