figure { flex: none; max-width: 24rem; margin: 0; padding-top: 0.8rem; border-top: 1px solid var(--border) }
.row { justify-content: space-between; margin-bottom: 0.5rem }
.caption { color: var(--muted-foreground) }

svg { display: block; width: 100%; border: 1px solid var(--border); border-radius: var(--radius); background: var(--card) }
line { stroke: var(--border) }
text { fill: var(--muted-foreground); font-size: 11px }
polyline { fill: none; stroke: var(--heat); stroke-width: 8 }
.ungraded { stroke: var(--muted-foreground); stroke-width: 1.5 }
.start { fill: var(--foreground) }
.marker { fill: none; stroke: var(--selection); stroke-width: 2 }

figcaption { display: flex; margin-top: 0.5rem; color: var(--muted-foreground); font-size: 11px }
figcaption span { flex: 1; border-top: 7px solid var(--heat) }
