h3 { margin: 1.2rem 0 0.2rem; font-size: 1rem }
.pair { grid-template-columns: minmax(0, 1fr) }
.pair select { width: 100%; text-overflow: ellipsis }

.dispute {
  display: grid;
  grid-template-columns: repeat(auto-fit, minmax(min(15rem, 100%), 1fr));
  gap: 0.6rem;
  min-width: 0;
  margin-bottom: 1rem;

  & .panel { align-content: start; gap: 0.2rem; padding: 0.6rem 0.8rem }
  & .panel:has(:checked) { border-color: var(--primary); outline: 1px solid var(--primary) }
  & label { padding-block: 0.3rem; font-weight: 700 }
  & .conflict { margin-top: 0.5rem }
}
