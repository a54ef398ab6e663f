.kiln.chosen { border-color: var(--primary); box-shadow: 0 0 0 1px var(--primary); }

.picker { display: grid; grid-template-columns: auto 1fr auto; align-items: center; gap: 0.3rem 0.45rem; width: 100%; text-align: start; }
.picker strong { font: 700 1.05rem var(--font-heading); }
.load { color: var(--muted-foreground); font-variant-numeric: tabular-nums; }

/* This is the dot of a radio button. */
.picker::before { content: ""; width: 0.9rem; height: 0.9rem; border: 1px solid #8a7660; border-radius: 50%; }
.chosen .picker::before { border: 4px solid var(--primary); }

.recipes { display: flex; grid-column: 1 / -1; justify-content: space-between; color: var(--muted-foreground); font-size: 11px; line-height: 1.3; }
.recipes > span { display: grid; justify-items: center; }
.change { display: flex; align-items: center; gap: 1px; }

.contents { display: flex; flex-wrap: wrap; gap: 0.25rem; margin-top: 0.4rem; padding-top: 0.5rem; border-top: 1px solid var(--edge); }
.unfired { display: inline-flex; align-items: center; gap: 0.25rem; padding: 0 0.3rem; border: 1px dashed #b7a384; border-radius: 6px; color: var(--muted-foreground); font-size: 11px; }
.fired { gap: 0.3rem; min-height: 1.75rem; padding: 0 0.45rem; font-size: 13px; }
.fired[aria-pressed="true"] { border-color: var(--bedrock); background: #f3dfb4; box-shadow: 0 0 0 1px var(--bedrock); color: var(--bedrock); }

@media (width < 30rem) {
  .picker strong { font-size: 0.9rem; }
  .load { font-size: 12px; }
  .recipes { font-size: 10px; }
  .change { flex-direction: column; font-size: 0; }
}
