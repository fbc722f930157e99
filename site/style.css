@import "stet/look";

@palette { color: #a8481c; gray: warm }

:root {
  --font-size: 14px;
  --spacing: 3.5px;
  --radius: 6px;
  --selection: light-dark(#1d5fd6, #7db1ff);
}

/* The frame fills the window, and its parts scroll by themselves. */
body { display: flex; flex-direction: column; height: 100dvh }

.top-bar {
  display: flex;
  flex-wrap: wrap;
  align-items: center;
  gap: 0.5rem 0.75rem;
  padding: 0.6rem 1.25rem;
  border-bottom: 1px solid var(--border);
}
.top-bar h1 { font-size: 1.1rem; margin: 0 }
.top-bar select { width: auto }
.top-bar .end { margin-inline-start: auto }

.workbench { display: flex; flex: 1; min-height: 0 }
.workbench > main {
  display: flex;
  flex: 1;
  flex-direction: column;
  gap: 0.75rem;
  min-width: 0;
  padding: 0.5rem 1.25rem 0.6rem;
}

.panel-bar { display: flex; flex-wrap: wrap; align-items: center; gap: 0.5rem 1rem }
.panel-bar [role=tablist] { flex: 1 0 auto }
.panel { display: flex; flex: 1; flex-direction: column; gap: 0.6rem; min-height: 0; margin: 0; padding: 0 }
.strips-and-detail { display: flex; flex: 1; gap: 1.1rem; min-height: 0 }
.detail { display: flex; flex: none; flex-direction: column; gap: 0.9rem; width: 18.5rem; overflow-y: auto }
.element { display: flex; align-items: center; gap: 0.5rem }
.element select { width: auto }
.holes, .intervals, .notes { min-height: 0 }
.holes .badge, .notes .badge { margin-inline: 0 }

.ledger { flex: none; grid-template-columns: repeat(4, minmax(0, 1fr)); column-gap: 1rem; margin: 0 0 0.3rem; font-variant-numeric: tabular-nums }
.ledger > div { padding-top: 0; border-top: 0 }
.ledger dd:first-of-type { font-size: 1.45rem }

/* A rock has a color and a pattern, so that it can be told from the others without its color. */
.rock {
  --ink: #0000002b;
  --dots: radial-gradient(var(--ink) 1px, transparent 1.3px) 0 0 / 6px 6px;
  --beds: repeating-linear-gradient(var(--ink) 0 1px, transparent 1px 5px);
  --slant: repeating-linear-gradient(120deg, var(--ink) 0 1px, transparent 1px 6px);
  --crystals: radial-gradient(var(--ink) 2px, transparent 2.4px) 2px 2px / 11px 11px;
  color: #221a14;
}
.rock-0 { background: var(--dots), #ecd9a4 }
.rock-1 { background: var(--crystals), #d9906c }
.rock-2 { background: var(--beds), #e8bd72 }
.rock-3 { background: var(--slant), #a9c4e0 }
.rock-4 { background: var(--crystals), #9cbf8c }
.rock-5 { background: var(--slant), #fdf6d8 }
.rock-6 { background: var(--dots), #7db5ad }
.rock-7 { background: var(--slant), #bda3d1 }
.rock-8 { background: var(--crystals), #eeb0b8 }
.rock-9 { background: var(--beds), #9fa3ab }
.rock-10 { background: var(--dots), #c6cf7a }
.rock-11 { background: var(--beds), #c4a58c }
.rock-12 { background: var(--crystals), #93a2dc }
.rock-13 { background: var(--beds), #a7dcd0 }
.unlogged { color: var(--muted-foreground); background: var(--background) }
.lost {
  color: var(--foreground);
  background:
    repeating-linear-gradient(45deg, var(--muted-foreground) 0 1px, transparent 1px 6px),
    repeating-linear-gradient(-45deg, var(--muted-foreground) 0 1px, transparent 1px 6px),
    var(--background);
}

/* Grades run from cool to hot, as they do on a mine's sections. */
.heat-0 { --heat: #8fb0c9 }
.heat-1 { --heat: #79bfa5 }
.heat-2 { --heat: #e6c64f }
.heat-3 { --heat: #ef9a3a }
.heat-4 { --heat: #dd5434 }
.heat-5 { --heat: light-dark(#a31f5c, #e0479a) }

.swatch { display: inline-block; flex: none; width: 0.95rem; height: 0.95rem; border: 1px solid #0004; border-radius: 3px }

@media (max-width: 1380px) {
  .strips-and-detail { gap: 0.75rem }
  .detail { width: 16rem }
}

@media (max-width: 900px), (max-height: 560px) {
  body { height: auto }
  .workbench { flex-direction: column-reverse }
  .strips-and-detail { flex-direction: column }
  .detail { width: auto }
  .ledger { grid-template-columns: repeat(2, minmax(0, 1fr)) }
  .workbench > main, .top-bar { padding-inline: 0.75rem }
  .holes, .intervals, .notes { max-height: 80dvh }
}
