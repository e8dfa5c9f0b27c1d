/* The height is fixed so that the buttons below stay under the pointer from call to call. */
.news { height: 4.5rem; overflow-y: auto; }
.news p { margin: 0; }
.headline { font: 1.125rem/1.35 var(--font-heading); }
.bulletins { display: flex; flex-wrap: wrap; gap: 0 0.9rem; margin-top: 0.2rem; }
.bulletin { color: var(--muted-foreground); }
.bulletin::before { content: "● "; font-size: 0.6em; vertical-align: 0.25em; }
.tone-good { color: var(--good); }
.tone-bad { color: var(--bad); }

.calls { display: grid; grid-template-columns: 1fr 1fr; gap: 0.5rem; }

.call {
  display: grid;
  grid-template-columns: auto 1fr;
  gap: 0.1rem 0.4rem;
  align-content: center;
  height: auto;
  padding: 0.55rem 0.6rem;
  text-align: start;
  white-space: normal;
}

.call small { grid-column: 1 / -1; color: var(--muted-foreground); font-size: 0.75rem; font-weight: 400; }

/* A call that can't be made says why, so it has to stay readable. */
.call:disabled { background: none; box-shadow: inset 0 0 0 1px var(--line); color: var(--muted-foreground); opacity: 0.8; }
.running { outline: 2px solid var(--primary); outline-offset: -2px; }

.suggested { grid-column: 1 / -1; column-gap: 0.8rem; padding: 0.7rem 1rem; font-size: 1.05rem; }
.suggested :global(svg) { grid-row: span 2; width: 1.7rem; height: 1.7rem; }
.suggested small { grid-column: 2; color: inherit; font-size: 0.82rem; }

/* The two ways to follow the proposal share the top row, which leaves two rows for her own calls. */
@media (width >= 78rem) {
  .calls { grid-template-columns: repeat(3, 1fr); }
  .suggested { grid-column: 1 / 3; column-gap: 0.6rem; padding-inline: 0.7rem; font-size: 1rem; }
  .run { grid-area: 1 / 3; }
}
