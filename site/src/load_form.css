.load-form {
  display: grid;
  grid-template-columns: 2fr 1fr 1.5fr 1fr auto;
  align-items: start;
  gap: 0.5rem 1rem;
}

.load-form > input { width: 100%; margin-top: 1.9rem }
.since { display: flex; align-items: end; gap: 0.5rem }
.since label { flex: 1 }

@media (48rem <= width < 64rem) {
  .load-form { grid-template-columns: 2fr 1fr 2fr 1fr }
  .since { grid-column: 1 / 3 }
}

@media (width < 48rem) {
  .load-form > input { grid-column: 1 / -1; order: 1; margin: 0 }
  .load-form { grid-template-columns: 1fr 1fr }
  .load-form > :first-child { grid-column: 1 / -1 }
  .since { grid-column: 1 / -1; order: 2 }
}

@media (pointer: coarse) { .load-form > input { display: none } }

@media (pointer: coarse) and (width >= 48rem) {
  .load-form { grid-template-columns: 2fr 1fr 1fr auto }
  .since { grid-column: auto }
}
