@import "stet/look";

/* The colors are a highway's: guide-sign green, warning-sign yellow and asphalt. */
@palette { color: #0b6b45; gray: warm }

:root {
  --radius: 8px;
  --asphalt: #23282d;
  --sign-yellow: #ffc91f;
  --load: light-dark(#e8590c, #ff9248);
  --room: light-dark(#9fd8b9, #1f5f45);
  --stale-room: light-dark(#f3dc9b, #6b5520);
  --hatch: light-dark(#b9bdc2, #555c64);
  --structure: light-dark(#3d444c, #9aa3ad);
  --sure: light-dark(#0b6b45, #5fd6a0);
  --doubtful: light-dark(#8a5a00, #f5c044);
  --measured: light-dark(#1d5fa8, #82b9f5);
  --unproven: light-dark(#5c6269, #aab1b9);
  --too-low: light-dark(#b3261e, #ff8f85);
}

[data-status="sure"] { --tone: var(--sure) }
[data-status="doubtful"] { --tone: var(--doubtful) }
[data-status="measured"] { --tone: var(--measured) }
[data-status="unproven"] { --tone: var(--unproven) }
[data-status="too_low"] { --tone: var(--too-low) }
[data-status] { --wash: color-mix(in srgb, var(--tone) 11%, var(--background)) }

body { font-variant-numeric: tabular-nums }
h1 { font-weight: 800; letter-spacing: -0.02em }
.shell > header { border-bottom: 3px solid var(--sign-yellow) }
.brand img { width: 2rem; height: 2rem }

/* On a small tablet, the tabs leave so little room that the title takes three lines. */
@media screen and (pointer: coarse) and (48rem < width < 52rem) { .brand { line-height: 1.05 } }

.titled { display: grid }
.titled small { color: var(--muted-foreground); font-weight: 400 }

.tag {
  padding: 0.15rem 0.55rem;
  border-radius: 1rem;
  background: var(--wash);
  color: var(--tone);
  font-size: 0.8rem;
  font-weight: 700;
  white-space: nowrap;
}

.panel {
  display: grid;
  grid-template-columns: minmax(0, 1fr);
  gap: 0.6rem;
  margin-inline: 0;
  padding: 1rem;
  border: 1px solid var(--border);
  border-radius: var(--radius);
  background: var(--card);
}

.conflict {
  display: flex;
  gap: 0.5rem;
  margin: 0;
  padding: 0.4rem 0.7rem;
  border-left: 3px solid currentColor;
  color: var(--too-low);
  font-size: 0.85rem;

  & svg { flex: none; margin-top: 0.2em }
  &.settled { color: var(--muted-foreground) }
}

@media screen { .print-only { display: none } }
@media print { .screen-only { display: none !important } }
