@import "stet/look";

@palette { color: #b0482a; gray: warm }

:root {
  --font-heading: Georgia, "Liberation Serif", serif;
  --font-size: 14px;
  --paper: #f4ead8;
  --tile: #fffaf0;
  --edge: #dcc9a8;
  --bedrock: #33271f;
}

.game { display: flex; flex-direction: column; min-height: 100dvh; background: var(--paper); }

.ledger { display: flex; justify-content: space-between; gap: 0.15rem 1.5rem; padding: 0 1rem 0.5rem; background: var(--bedrock); color: #f4ead8; }
.ledger p { margin: 0; }
.scroll-hint { display: none; }
.refused { color: #ffb199; }
.tally { flex: none; color: #cdbba0; font-variant-numeric: tabular-nums; }
.tally b { color: #fff; }

.dock { display: grid; grid-template-columns: 15.5rem 15.5rem minmax(0, 1fr); gap: 0.6rem; height: 13.5rem; padding: 0.6rem 1rem; }
.tile { min-height: 0; padding: 0.55rem 0.7rem; overflow: auto; border: 1px solid var(--edge); border-radius: 10px; background: var(--tile); }

/* This stands among the cards where there is none to show. */
.dashed { display: grid; place-content: center; justify-items: center; gap: 0.3rem; padding: 0.6rem; border: 1px dashed #b7a384; border-radius: 10px; color: var(--muted-foreground); font: italic 1rem var(--font-heading); text-align: center; }

.scene { position: relative; display: grid; flex: 1; grid-template-columns: minmax(0, 1fr); }
.guide { position: absolute; inset: 0.8rem 0.6rem auto; width: fit-content; margin: 0 auto; padding: 0.35rem 1rem; border-radius: 1.1rem; background: rgb(255 250 240 / 0.92); font: italic 1.05rem var(--font-heading); text-align: center; pointer-events: none; anchor-name: --guide; }

/* A wish's tip lies over the tabs, and mustn't keep the pointer from them. */
.tip { pointer-events: none; }

/* Only wishes have their tips on top. This lifts one clear of all the cards, as far as the window
   allows, and has to overrule the place that the widget gives it. */
@supports (bottom: anchor(--cards top)) {
  .tip[data-side="top"] { top: 5px !important; bottom: max(anchor(--cards top) + 4px, 5px) !important; align-self: safe end; }
}

/* Notices hang below the toolbar and the guide, which both grow as they wrap. A browser that can't
   measure those leaves them in the window's bottom corner. */
@supports (top: anchor-size(--toolbar height)) {
  .toasts { --toasts-inset: calc(anchor-size(--toolbar height) + anchor-size(--guide height, 0px) + 0.8rem) 1rem auto auto; }
}

@media (width < 62rem) {
  .ledger { flex-direction: column; }
  .dock { grid-template-columns: repeat(2, minmax(0, 1fr)); grid-template-rows: 13rem minmax(12.5rem, auto); height: auto; }
  .people { grid-column: 1 / -1; }
}

@media (width < 58rem) {
  .scroll-hint { display: inline; }
}

@media (width < 36rem) {
  .ledger, .dock { padding-inline: 0.6rem; }
  .tile { padding-inline: 0.5rem; }

  /* There's always room for two lines, so that the picture doesn't jump as the words change. */
  .remark { min-height: 2lh; }
}

/* A touch screen's text is larger, and a house's button mustn't jump from under a finger. */
@media (pointer: coarse) {
  @media (width < 42rem) { .remark { min-height: 2lh; } }
  @media (width < 22rem) { .remark { min-height: 3lh; } }
}
