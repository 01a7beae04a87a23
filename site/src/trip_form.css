form { max-width: none }
.facts, .pickers { display: grid; grid-template-columns: 1fr 1fr 2fr; align-items: start; gap: 0.5rem 1rem }
.pickers { grid-template-columns: 1fr 1fr }
.visits { margin: 0; padding: 0; border-bottom: 1px solid var(--border); list-style: none }

@media (width < 48rem) {
  .facts { grid-template-columns: 1fr 1fr }
  .facts > :last-child, .pickers > :global(*) { grid-column: 1 / -1 }
}
