.help { width: 52rem; max-width: calc(100vw - 1.5rem); }
h2 { outline: none; }
ol, ul { margin: 0; padding-inline-start: 1.2rem; }
li { margin-bottom: 0.5rem; }
