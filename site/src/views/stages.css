aside {
  flex: none;
  width: 21.75rem;
  padding: 1rem 0.9rem;
  overflow-y: auto;
  border-inline-end: 1px solid var(--border);
  background: color-mix(in srgb, var(--muted) 55%, var(--background));
}

/* The stages are numbered beads on a line. */
ol { margin: 0; padding: 0; list-style: none; counter-reset: stage }
li { position: relative; margin: 0; padding: 0 0 1.1rem 2.05rem; counter-increment: stage }
li::before {
  content: counter(stage);
  position: absolute;
  inset-inline-start: 0;
  display: grid;
  place-items: center;
  width: 1.5rem;
  height: 1.5rem;
  border-radius: 50%;
  background: var(--primary);
  color: var(--primary-foreground);
  font-size: 0.85rem;
  font-weight: 600;
}
li:not(:last-child)::after {
  content: "";
  position: absolute;
  inset-block: 1.75rem 0.25rem;
  inset-inline-start: calc(0.75rem - 1px);
  border-inline-start: 2px solid var(--border);
}

h2 { margin: 0; font-size: 1rem; line-height: 1.5rem }
.outcome { margin: 0 0 0.45rem; color: var(--primary-text); font-size: 0.85rem }
small { display: block; margin-top: 0.4rem; color: var(--muted-foreground); line-height: 1.3 }
.scope { margin: 0 0 0.75rem }

.roles { display: grid; grid-template-columns: repeat(2, minmax(0, 1fr)); gap: 0.25rem 0.5rem; margin-top: 0.5rem }
.roles label { display: flex; align-items: center; gap: 0.25rem; font-size: 0.8rem }
.roles span { flex: 1; overflow: hidden; text-overflow: ellipsis; white-space: nowrap }
.roles select {
  flex: none;
  width: 5.2rem;
  min-height: 1.65rem;
  padding: 0 1.5rem 0 0.35rem;
  font-size: inherit;
  font-weight: 400;
}

@media (max-width: 900px), (max-height: 560px) {
  aside { width: auto; border-inline-end: 0; border-top: 1px solid var(--border) }
}
