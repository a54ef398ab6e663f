.help { width: 52rem; max-width: calc(100vw - 1.5rem); background: var(--tile); }
h2 { outline: none; color: #6e2c17; font: 700 1.4rem var(--font-heading); }
ol, ul { margin: 0; padding-inline-start: 1.2rem; }
li { margin-bottom: 0.5rem; }
