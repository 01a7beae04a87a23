.visit {
  display: grid;
  grid-template-columns: 13rem 1fr 10rem;
  align-items: center;
  gap: 0.5rem 1rem;
  margin: 0;
  padding: 0.8rem 0;
  border-top: 1px solid var(--border);
}

.about { overflow-wrap: anywhere }
.about h3 { margin: 0; font-size: 1rem }
.about small { display: flex; align-items: center; gap: 0.35rem; color: var(--muted-foreground) }
.entries { display: grid; grid-template-columns: repeat(auto-fill, minmax(10rem, 1fr)); gap: 0.5rem 0.9rem }
.entry { display: grid; gap: 0.25rem }
.entry > span { font-size: 0.8rem; font-weight: 700 }
.entry input { width: 100%; min-width: 0 }
.outcomes { display: flex; gap: 2px }
.outcomes button { flex: 1; min-height: 2.4rem; padding-inline: 0.4rem }
.outcomes [data-kind="pass"] { --tone: var(--sure); border-radius: var(--radius) 0 0 var(--radius) }
.outcomes [data-kind="strike"] { --tone: var(--too-low); border-radius: 0 var(--radius) var(--radius) 0 }
.outcomes [aria-pressed="true"] { background: var(--tone); color: var(--background); font-weight: 700 }
.extras { display: flex; flex-wrap: wrap; align-items: center; gap: 0.2rem 1rem }
.repaved { grid-column: 1 / -1; max-width: none; margin: 0; color: var(--doubtful); font-size: 0.85rem }

@media (width < 56rem) { .visit { grid-template-columns: 1fr } }
