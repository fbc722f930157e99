.inspector { flex: none; font-variant-numeric: tabular-nums }
header { display: flex; align-items: start }
hgroup { flex: 1; min-width: 0; margin: 0 }
h2 { margin: 0; font-size: 1.1rem }
hgroup p { margin: 0; color: var(--muted-foreground) }

.grade { margin: 0.4rem 0; color: var(--muted-foreground) }
.grade b { color: var(--foreground); font-size: 1.45rem }

.working { max-height: 11rem; margin: 0; padding: 0; overflow-y: auto; list-style: none; font-size: 0.9rem }
.working li { display: flex; justify-content: space-between; gap: 0.5rem; margin: 0; padding: 0.15rem 0 }
.working button { min-height: 0; font-size: inherit; font-weight: 400 }
.working .total { margin-top: 0.2rem; border-top: 1px solid var(--border); font-weight: 600 }

.position { display: flex; justify-content: space-between; gap: 0.5rem; margin: 0.6rem 0 0; font-size: 0.9rem }
.position div { display: block }
dt { color: var(--muted-foreground); font-weight: 400 }
dd { margin: 0 }
.hint { margin: 0.5rem 0 0; color: var(--muted-foreground); font-size: 0.8rem; font-style: italic }
