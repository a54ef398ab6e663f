@import "stet/look";

@palette { color: #b0482a; gray: warm }

:root {
  --font-heading: Georgia, "Liberation Serif", serif;
  --font-size: 14px;
  --paper: #f4ead8;
  --tile: #fffaf0;
  --edge: #dcc9a8;
  --bedrock: #33271f;
}

.game { display: flex; flex-direction: column; min-height: 100dvh; background: var(--paper); }
.game > header { display: flex; flex-wrap: wrap; align-items: center; gap: 0.25rem 1rem; padding: 0.35rem 1rem; }
.game h1 { margin: 0; font-size: 1.35rem; }
.stage { flex: 1; }
