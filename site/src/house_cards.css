.house, .gap { min-width: 15rem; }
.gap { flex: 0 0 var(--card-width); margin: 0; }

/* A house's list takes more columns, and scrolls if it must, so that its buttons stay in sight and
   don't shift as it gains or loses a view. */
ul { display: flex; flex: auto; flex-flow: column wrap; column-gap: 0.8rem; height: 5.7em; overflow: auto; }
.moves { display: flex; gap: 0.4rem; margin-top: auto; padding-top: 0.3rem; }
.moves button { flex: 1; scroll-margin-inline: 0.8rem; }
