@import "stet/look";

@palette { color: #f2b544; gray: cool }

:root {
  --font-size: 14px;
  --font-heading: "Iowan Old Style", "Palatino Linotype", Palatino, Georgia, serif;
  --font-slate: ui-monospace, "SF Mono", Menlo, Consolas, monospace;
  --radius: 8px;
  --ink: #16181f;
  --panel: #191c25;
  --line: #2b303d;
  --good: #7fd8a2;
  --risk: #ffc96b;
  --bad: #ff8f85;
}

body { background: #0f1117; font-variant-numeric: tabular-nums; }

/* Each light has one color, wherever it's shown. */
.light-sun { --light: #f5dc7a; }
.light-cloud { --light: #a9c0d6; }
.light-golden { --light: #fa9a5c; }
.light-lamp { --light: #cfa6e8; }
