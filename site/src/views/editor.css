.intro p { flex: 1 1 20rem }

.tables {
  display: grid;
  grid-template-columns: repeat(2, minmax(0, 1fr));
  align-content: start;
  gap: 1rem 1.25rem;
  min-height: 0;
  overflow-y: auto;
}

.table-field { --code-min-height: 8rem; --code-max-height: 8rem }
.rocks, .assays { --code-min-height: max(12rem, 100dvh - 33rem); --code-max-height: var(--code-min-height) }
.table-field :global(.drop-zone) { display: block; padding: 0; border: 0 }

/* Cells that were pasted from a spreadsheet line up in columns. */
.table-field :global(*) { tab-size: 12 }
.table-field :global(textarea::placeholder) { font-style: italic; opacity: 0.7 }

header { margin-bottom: 0.3rem }
h2 { font-size: 1rem; margin: 0 }

.columns-read, .problems { margin: 0.35rem 0 0; font-size: 0.85rem }
.problems { padding: 0; list-style: none; color: var(--destructive) }

@media (max-width: 700px) {
  .tables { grid-template-columns: minmax(0, 1fr) }
}
