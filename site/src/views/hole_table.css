.hole { display: flex; align-items: center; gap: 0.6rem }
.hole input { flex: none }

/* Names often differ only at their ends, so a long one wraps. */
.hole button { flex: 0 1 auto; min-width: 0; white-space: normal; overflow-wrap: anywhere; text-align: start }
