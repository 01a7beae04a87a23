/* A road sign keeps its colors in the dark. */
.sign {
  --face: var(--sign-yellow);
  --ink: #1b1f23;
  display: flex;
  align-items: center;
  gap: 1rem 1.5rem;
  padding: 1.1rem 1.5rem;
  border-radius: 14px;
  outline: 2.5px solid var(--ink);
  outline-offset: -7px;
  background: var(--face);
  color: var(--ink);
  print-color-adjust: exact;
}

.sign[data-status="sure"] { --face: #0b6b45; --ink: white }
.sign[data-status="too_low"] { --face: #b3261e; --ink: white }
.headline { flex: 1; min-width: 0; overflow-wrap: anywhere }
.headline p { margin: 0.25rem 0 0 }

.headline h2 {
  display: flex;
  align-items: center;
  gap: 0.5rem;
  margin: 0;
  color: inherit;
  font-size: 1.5rem;
  font-weight: 800;
}

.need { display: grid; padding-left: 1.5rem; border-left: 2.5px solid; text-align: center }
.need small { color: inherit; font-weight: 700; text-transform: uppercase }
.need strong { font-size: 2.3rem; font-weight: 800; line-height: 1.1; white-space: nowrap }

.survey { break-inside: avoid }
.survey :is(h2, h3, p, ul, li) { margin: 0 }
.survey h3 { padding-top: 0.7rem; border-top: 1px solid var(--border); font-size: 0.9rem }
.survey ul { display: grid; gap: 0.7rem; padding: 0; list-style: none }
.survey li { display: grid; gap: 0.1rem; overflow-wrap: anywhere }
.survey li small { display: flex; align-items: center; gap: 0.35rem; color: var(--tone) }

@media screen and (width < 48rem) {
  .sign { flex-direction: column-reverse; align-items: stretch; gap: 0.6rem; padding: 1.1rem }
  .headline h2 { font-size: 1.15rem }
  .need { padding: 0 0 0.5rem; border-left: 0; border-bottom: 2.5px solid }
}

@media print { .survey ul { grid-template-columns: repeat(3, 1fr); align-items: start } }
