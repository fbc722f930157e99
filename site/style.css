@import "stet/look";

@palette { color: #a8481c; gray: warm }

:root {
  --font-size: 14px;
  --spacing: 3.5px;
  --radius: 6px;
}

/* The frame fills the window, and its parts scroll by themselves. */
body { display: flex; flex-direction: column; height: 100dvh }

.top-bar {
  display: flex;
  flex-wrap: wrap;
  align-items: center;
  gap: 0.5rem 0.75rem;
  padding: 0.6rem 1.25rem;
  border-bottom: 1px solid var(--border);
}
.top-bar h1 { font-size: 1.1rem; margin: 0 }
.top-bar select { width: auto }
.top-bar .end { margin-inline-start: auto }

.workbench { display: flex; flex: 1; min-height: 0 }
.workbench > main {
  display: flex;
  flex: 1;
  flex-direction: column;
  gap: 0.75rem;
  min-width: 0;
  padding: 0.9rem 1.25rem 1rem;
}

.panel-bar { display: flex; flex-wrap: wrap; align-items: center; gap: 0.5rem 1rem }
.panel-bar [role=tablist] { flex: 1 0 auto }
.panel { display: flex; flex: 1; flex-direction: column; gap: 0.6rem; min-height: 0; margin: 0; padding: 0 }
.element { display: flex; align-items: center; gap: 0.5rem }
.element select { width: auto }
.intervals, .notes { min-height: 0 }

@media (max-width: 900px), (max-height: 560px) {
  body { height: auto }
  .workbench { flex-direction: column-reverse }
  .workbench > main, .top-bar { padding-inline: 0.75rem }
  .intervals, .notes { max-height: 80dvh }
}
