.people { display: grid; grid-template: auto minmax(0, 1fr) / minmax(0, 1fr); gap: 0.4rem; min-height: 0; }
.people :global([role="tablist"]) { margin: 0; }
.people :global([role="tab"]) { min-height: 1.8rem; padding-block: 0; }

/* --card-width is for the cards that other files draw in this row. */
.cards { --card-width: max(13rem, (100% - 1rem) / 3); display: flex; flex-direction: row; gap: 0.5rem; margin: 0; padding: 0; overflow-x: auto; anchor-name: --cards; }

/* Part of the next card shows, as a sign that the road goes on. */
.cards-road { --card-width: max(13rem, 28%); }

@media (width < 30rem) {
  .people :global([role="tablist"]) { justify-content: space-between; gap: 0.6rem; }
  .people :global([role="tab"]) { font-size: 13px; }
}
