@import "stet/look";

@palette { color: #f2b544; gray: cool }

:root {
  --font-size: 14px;
  --font-heading: "Iowan Old Style", "Palatino Linotype", Palatino, Georgia, serif;
  --font-slate: ui-monospace, "SF Mono", Menlo, Consolas, monospace;
  --radius: 8px;
  --ink: #16181f;
  --panel: #191c25;
  --line: #2b303d;
  --good: #7fd8a2;
  --risk: #ffc96b;
  --bad: #ff8f85;
  --lunch: #8fd6cf;
}

body { font-variant-numeric: tabular-nums; }

/* Each light has one color, wherever it's shown. */
.light-sun { --light: #f5dc7a; }
.light-cloud { --light: #a9c0d6; }
.light-golden { --light: #fa9a5c; }
.light-lamp { --light: #cfa6e8; }

/* The order and the edit are columns, whose lists scroll beneath their headings. */
.column { display: flex; flex-direction: column; gap: 0.5rem; min-height: 0; }
.column > header { display: flex; align-items: baseline; justify-content: space-between; gap: 0.5rem; }
.column h2 { margin: 0; font-size: 1.2rem; font-weight: 500; }
.column > header p { margin: 0; color: var(--muted-foreground); }

/* Beside the set, a column takes its height from the window and not from its list. */
@media (width >= 68rem) { .column { contain: size; } }

.scrolling {
  flex: 1;
  min-height: 0;
  margin: 0;
  padding: 2px;
  overflow-y: auto;
  list-style: none;
  scrollbar-width: thin;
}
