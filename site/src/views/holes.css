.summary { display: grid; flex: none; gap: 0.4rem; background: var(--background) }
.summary p { margin: 0 }

.totals { display: flex; flex-wrap: wrap; gap: 0.2rem 1rem; margin: 0; font-variant-numeric: tabular-nums }
.totals > div { flex: 1 1 auto; padding: 0; border-top: 0 }
.totals dd { font-size: 1.45rem }

.all { display: flex; align-items: center; gap: 0.6rem; font-weight: 400 }

/* Here the whole page scrolls, and the totals stay at its top. */
@media (max-width: 900px), (max-height: 560px) {
  .summary:has(.totals) {
    position: sticky;
    top: 0;
    z-index: 5;
    padding-block: 0.3rem;
    border-bottom: 1px solid var(--border);
  }
  .totals dd { font-size: 1.1rem }
}
