.stage { position: relative; min-height: 22rem; overflow: auto hidden; }

/* On a narrow screen the valley scrolls sideways, so that a block stays big enough to tap. */
canvas { position: absolute; width: 100%; min-width: 58rem; max-width: none; height: 100%; cursor: pointer; touch-action: manipulation; user-select: none; }
canvas:focus-visible { outline-offset: -3px; }
