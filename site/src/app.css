.desk {
  display: grid;
  grid-template-columns: minmax(0, 1.3fr) minmax(0, 1fr) minmax(0, 1fr);
  grid-template-rows: auto auto minmax(0, 1fr);
  gap: 0.75rem 1.5rem;
  max-width: 105rem;
  height: 100dvh;
  min-height: 48rem;
  margin-inline: auto;
  padding: 0.75rem 1.5rem 1rem;
}

.masthead { grid-column: 1 / -1; display: grid; grid-template-columns: 1fr auto 1fr; align-items: center; gap: 0.5rem 1rem; }
.masthead h1 { margin: 0; font-size: 1.45rem; font-weight: 500; }
.masthead p { margin: 0; color: var(--muted-foreground); }
.time { display: flex; align-items: baseline; gap: 0 0.75rem; }
.clock { color: var(--foreground); font: 600 2.1rem/1 var(--font-slate); }
.daylight { min-width: 9rem; }
.tools { display: flex; justify-content: end; }
.floor { display: flex; flex-direction: column; gap: 0.6rem; }
