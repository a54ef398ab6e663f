.people { display: grid; grid-template: auto minmax(0, 1fr) / minmax(0, 1fr); gap: 0.4rem; min-height: 0; }
.people :global([role="tablist"]) { margin: 0; }
.people :global([role="tab"]) { min-height: 1.8rem; padding-block: 0; }
.cards { display: flex; flex-direction: row; gap: 0.5rem; margin: 0; padding: 0; overflow-x: auto; anchor-name: --cards; }

article, .gap { display: flex; flex: 0 0 max(13rem, (100% - 1rem) / 3); flex-direction: column; margin: 0; }
/* Part of the next card shows, as a sign that the road goes on. */
.cards-road article { flex-basis: max(13rem, 28%); }
h2 { display: flex; align-items: baseline; justify-content: space-between; gap: 0.4rem; margin: 0 0 0.25rem; font: 700 1.05rem var(--font-heading); white-space: nowrap; }
h2 small { font-size: 12px; font-style: italic; font-weight: 400; }
ul { margin: 0; padding: 0; list-style: none; }
li { display: flex; align-items: center; gap: 0.35rem; margin: 0; line-height: 1.4; }

/* A house's list takes more columns, and scrolls if it must, so that its buttons stay in sight and
   don't shift as it gains or loses a view. */
.cards-vacant article, .gap { min-width: 15rem; }
.cards-vacant ul { display: flex; flex: auto; flex-flow: column wrap; column-gap: 0.8rem; height: 5.7em; overflow: auto; }
.moves { display: flex; gap: 0.4rem; margin-top: auto; padding-top: 0.3rem; }
.moves button { flex: 1; scroll-margin-inline: 0.8rem; }

.wish { cursor: help; }
.wish [role="img"] { display: flex; color: #8a7660; }
.met [role="img"] :global(svg) { fill: currentColor; color: #c8372d; }
.verdict { margin: auto 0 0; padding-top: 0.25rem; color: var(--muted-foreground); font-size: 12px; line-height: 1.25; }
.glad { color: #2c6a2f; font-weight: 700; }
.wary { color: #8c1d0c; }
/* Any narrower, and wrapped lines would push the warning out of the card. */
article:has(.wary) { min-width: 15.5rem; }
.to-come { flex: 1; }
.to-come, .gap { display: grid; place-content: center; justify-items: center; gap: 0.3rem; padding: 0.6rem; border: 1px dashed #b7a384; border-radius: 10px; color: var(--muted-foreground); font: italic 1rem var(--font-heading); text-align: center; }
.to-come p { margin: 0; }

@media (width < 30rem) {
  .people :global([role="tablist"]) { justify-content: space-between; gap: 0.6rem; }
  .people :global([role="tab"]) { font-size: 13px; }
}
