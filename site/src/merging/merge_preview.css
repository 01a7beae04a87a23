.merge { width: 40rem; padding-bottom: 0; overflow-wrap: anywhere }
.merge > h2:focus { outline: none }
.merge h3 { margin: 1.2rem 0 0; font-size: 1rem }
.merge ul { margin: 0.2rem 0 0 }
.tally.muted h3 { font-weight: 400 }
.upset { font-size: inherit }

.merge > footer {
  position: sticky;
  bottom: 0;
  align-items: center;
  padding-block: 0.8rem;
  border-top: 1px solid var(--border);
  background: inherit;
}
