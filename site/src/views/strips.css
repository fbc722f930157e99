.strips-frame { display: flex; flex: 1; flex-direction: column; gap: 0.3rem; min-width: 0; min-height: 0; container-type: inline-size }

#strips {
  flex: 1;
  min-height: 0;
  overflow: hidden auto;
  overflow-anchor: none;
  border: 1px solid var(--border);
  border-radius: var(--radius);
  background: var(--background);
}

.headings, .plot {
  display: grid;
  grid-template-columns: 44px 66px 52px minmax(72px, 2fr) minmax(0, 5fr) minmax(0, 5fr) 56px;
  column-gap: 6px;
  padding-right: 8px;
}

.headings {
  position: sticky;
  top: 0;
  z-index: 2;
  align-items: center;
  height: 44px;
  border-bottom: 1px solid var(--border);
  background: var(--background);
  line-height: 1.2;
  text-align: center;
}
.headings b, .headings small { display: block; overflow: hidden; text-overflow: ellipsis; white-space: nowrap }
.headings b { font-size: 12px }
.headings small { color: var(--muted-foreground); font-size: 11px }
.answer b { color: var(--primary-text) }

.plot { position: relative; cursor: pointer; margin-block: 12px }
.plot > div { position: relative }
.plot > div:not(.depths) { outline: 1px solid var(--border) }

.boundary { border-top: 2px solid var(--foreground) }
.plot .boundary { position: absolute; inset-inline: 119px 4px; margin-top: -1px; opacity: 0.7 }

.selection {
  position: absolute;
  z-index: 1;
  inset-inline: 47px 4px;
  outline: 2px solid var(--selection);
  border-radius: 2px;
  background: color-mix(in srgb, var(--selection) 8%, transparent);
  pointer-events: none;
}

.tools { --gap: 0.3rem; gap: 0.3rem; font-size: 0.9rem }
.tools label { display: flex; align-items: center; gap: 0.4rem; margin-inline-end: 0.5rem; font-weight: 400 }
.key { display: flex; flex: 1; align-items: center; gap: 0.4rem; color: var(--muted-foreground); white-space: nowrap }
.key .boundary { width: 1.4rem }

/* On a narrow screen, the rows as they were pasted make way for the results. */
@container (max-width: 520px) {
  .headings, .plot { grid-template-columns: 38px 48px minmax(0, 1fr) minmax(0, 1fr) 52px; column-gap: 4px }
  .pasted { display: none }
  .key { flex-basis: 100% }
  .tools label { margin-inline-end: auto }
  .plot .boundary { inset-inline-start: 38px }
}

@media (max-width: 900px), (max-height: 560px) {
  #strips { flex: none; height: 70dvh }
}
