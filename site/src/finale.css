.finale { display: grid; flex: 1; align-content: space-between; gap: 0.2rem; }
h2 { margin: 0; color: #6e2c17; font: 700 1.3rem var(--font-heading); }
.stars { color: #b87a0a; white-space: nowrap; }
p { margin: 0; }
