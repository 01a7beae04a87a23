.notice {
  display: flex;
  flex-wrap: wrap;
  align-items: center;
  justify-content: center;
  gap: 0.3rem 1rem;
  padding: 0.45rem 1rem;
  overflow-wrap: anywhere;
  background: color-mix(in srgb, var(--sign-yellow) 20%, var(--background));
}

.notice.urgent { background: color-mix(in srgb, var(--too-low) 20%, var(--background)) }
.notice :is(button, .button) { border: 1px solid var(--border); background: var(--card) }
