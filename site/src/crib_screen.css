@media (width < 48rem) {
  header { display: grid; grid-template-columns: 1fr auto; align-items: start }
}

.welcome {
  display: grid;
  grid-template-columns: repeat(auto-fit, minmax(15rem, 1fr));
  gap: 1rem;
  padding: 0;
}

.welcome li { align-content: start; margin: 0; counter-increment: step }
.welcome :is(h2, p) { margin: 0 }
.welcome li::before { content: counter(step); color: var(--sure); font-size: 2.5rem; font-weight: 800 }

.sheet { margin-top: 1.25rem; display: grid; gap: 1.5rem 2rem; align-items: start }

@media screen and (width >= 60rem) {
  .sheet { grid-template-columns: 1fr 19rem }
  .sheet > :global(aside) { order: 1; position: sticky; top: 4.5rem }
}
