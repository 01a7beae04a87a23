.load-form {
  display: grid;
  grid-template-columns: 2fr 1fr 1fr;
  align-items: start;
  gap: 0.5rem 1rem;
}

@media (width < 48rem) {
  .load-form { grid-template-columns: 1fr 1fr }
  .load-form > :first-child { grid-column: 1 / -1 }
}

.sheet { display: grid; gap: 1.5rem 2rem; align-items: start }

@media screen and (width >= 60rem) {
  .sheet { grid-template-columns: 1fr 19rem }
  .sheet > :global(aside) { order: 1; position: sticky; top: 4.5rem }
}
