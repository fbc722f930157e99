.undrawn { margin: 0; font-size: 0.9rem }

.block {
  position: absolute;
  display: flex;
  align-items: center;
  justify-content: flex-end;
  overflow: clip;
  box-shadow: inset 0 -1px var(--rule);
  font-size: 11px;
  font-variant-numeric: tabular-nums;
  line-height: 1;
  white-space: nowrap;
  --rule: color-mix(in srgb, var(--foreground) 22%, transparent);
}
.block span { position: relative; z-index: 1; padding: 0 4px }
.hairline { min-height: 1px; overflow: visible; box-shadow: none }

.rock { justify-content: center; box-shadow: inset -1px -1px #0005; font-weight: 600 }
.unlogged { font-weight: 400 }

/* A thick unit's name stays in view while any of the unit is. */
.rock span { position: sticky; inset-block: 3.6rem 0.5rem; padding: 0 }
.lost { justify-content: center }
.lost span { padding: 0 3px; background: var(--background) }

/* A figure hides the boundary behind it, which would otherwise seem to strike it out. */
.result span, .graded span { background: inherit }
.result span { margin-right: 1px }
.result { background: var(--card); box-shadow: inset -1px -1px var(--rule) }
.unused { color: var(--muted-foreground); background: var(--muted); text-decoration: line-through }
.absent { text-decoration: none }

/* The bars stop short of the figures. */
.graded { background: var(--card); padding-right: 46px }
.graded .bar { flex: none; align-self: stretch; min-width: 2px; margin: 0 auto 1px 0; background: var(--heat) }
.graded span { position: absolute; right: 0 }
.graded.hairline .bar { margin-bottom: 0 }

.unsampled { justify-content: center; color: var(--muted-foreground); font-style: italic }
.unsampled, .absent {
  background: repeating-linear-gradient(-45deg, var(--border) 0 1px, transparent 1px 6px), var(--muted);
}

.share { color: var(--muted-foreground) }
.share .bar { position: absolute; inset: 0 auto 1px 0; background: light-dark(#e3ece6, #22312a) }
.partial { color: var(--foreground); font-weight: 600 }
.partial .bar { background: light-dark(#b4d2be, #35603f) }

.tick {
  position: absolute;
  right: 0;
  padding-right: 9px;
  translate: 0 -50%;
  background: linear-gradient(currentColor 0 0) right / 5px 1px no-repeat;
  color: var(--muted-foreground);
  font-size: 11px;
}
