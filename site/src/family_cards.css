.wish { cursor: help; }
.wish [role="img"] { display: flex; color: #8a7660; }
.met [role="img"] :global(svg) { fill: currentColor; color: #c8372d; }

.verdict { margin: auto 0 0; padding-top: 0.25rem; color: var(--muted-foreground); font-size: 12px; line-height: 1.25; }
.glad { color: #2c6a2f; font-weight: 700; }
.wary { color: #8c1d0c; }
/* Any narrower, and wrapped lines would push the warning out of the card. */
.family:has(.wary) { min-width: 15.5rem; }

.to-come { flex: 1; }
.to-come p { margin: 0; }
