.desk {
  display: grid;
  grid-template-columns: minmax(0, 1.3fr) minmax(0, 1fr) minmax(0, 1fr);
  grid-template-rows: auto auto 1fr;
  gap: 0.75rem 1.5rem;
  max-width: 105rem;
  min-height: min(100dvh, 66rem);
  margin-inline: auto;
  padding: 0.75rem 1.5rem 1rem;
}

.masthead { grid-column: 1 / -1; display: grid; grid-template-columns: 1fr auto 1fr; align-items: center; gap: 0.5rem 1rem; }
.masthead h1 { margin: 0; font-size: 1.45rem; font-weight: 500; }
.masthead p { margin: 0; color: var(--muted-foreground); }
.time { display: flex; align-items: baseline; gap: 0 0.75rem; }
.clock { color: var(--foreground); font: 600 2.1rem/1 var(--font-slate); }
.daylight { min-width: 9rem; }
.tools { display: flex; justify-content: end; }
.floor { display: flex; flex-direction: column; gap: 0.6rem; }

@media (width < 68rem) {
  .desk { grid-template-columns: repeat(2, minmax(0, 1fr)); grid-template-rows: none; gap: 1.25rem; }
}

@media (width < 52rem) {
  .masthead { grid-template-columns: 1fr auto; }
  .time { flex-direction: column; align-items: end; }
  .daylight { min-width: 0; font-size: 0.8rem; }
  .tools { grid-column: 1 / -1; justify-content: space-between; }
}

@media (width < 44rem) {
  .desk { grid-template-columns: minmax(0, 1fr); gap: 0.75rem; padding-inline: 0.75rem; }
  .masthead h1 { font-size: 1.25rem; }
  .masthead p { font-size: 0.75rem; }
  .clock { font-size: 1.6rem; }
}
