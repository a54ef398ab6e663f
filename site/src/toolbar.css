header { display: flex; flex-wrap: wrap; align-items: center; gap: 0.25rem 1rem; padding: 0.35rem 1rem; anchor-name: --toolbar; }
h1 { margin: 0; color: #6e2c17; font-size: 1.4rem; }
select { width: auto; margin-inline-end: 0.4rem; background-color: var(--tile); }

.tools, .progress, .score, .par { display: flex; align-items: center; }
.progress { flex: 1 0 auto; justify-content: end; gap: 0.9rem; }
.day { font: 700 1.05rem var(--font-heading); }
.score, .par { gap: 0.3rem; font-variant-numeric: tabular-nums; }
.over { color: #8c1d0c; }
.score :global(svg) { fill: currentColor; color: #c8372d; }
.end-day { min-width: 11.5rem; }

@media (width < 38rem) {
  .progress { display: grid; flex-basis: 100%; grid-template-columns: repeat(3, auto); justify-content: space-between; gap: 0 0.2rem; }
  .day { grid-row: 1 / 3; }
  .par { grid-area: 2 / 2; }
  .end-day { grid-area: 1 / 3 / 3; }
}

@media (width < 30rem) {
  header { padding-inline: 0.6rem; }
  .tools { flex-wrap: wrap; }
  .tools > button:last-child { padding-inline: 0.5rem; }
  .end-day { min-width: 9rem; padding-inline: 0.4rem; }
  .end-day :global(svg) { display: none; }
}

@media (width < 22.5rem) {
  .progress { grid-template-columns: auto auto; }
  .day { grid-area: 1 / 1; }
  .score { grid-area: 2 / 1; }
  .end-day { grid-area: 1 / 2; }
}
