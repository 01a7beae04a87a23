/* The look lays out a section's own labels like this, but these are one level down. */
.preferences { display: grid; gap: calc(4 * var(--spacing)); max-width: 32rem }
