article { display: flex; flex: 0 0 var(--card-width); flex-direction: column; margin: 0; }
h2 { display: flex; align-items: baseline; justify-content: space-between; gap: 0.4rem; margin: 0 0 0.25rem; font: 700 1.05rem var(--font-heading); white-space: nowrap; }
h2 small { font-size: 12px; font-style: italic; font-weight: 400; }
article :global(ul) { margin: 0; padding: 0; list-style: none; }
article :global(li) { display: flex; align-items: center; gap: 0.35rem; margin: 0; line-height: 1.4; }
