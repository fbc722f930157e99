.hole { display: inline-flex; align-items: center; gap: 0.6rem }
