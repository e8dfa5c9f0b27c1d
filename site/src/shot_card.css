.shot-card { width: min(32rem, 100vw - 2rem); }
h2 { margin: 0; }
.picture { overflow: hidden; border-radius: var(--radius); }
dl { display: grid; grid-template-columns: auto 1fr; gap: 0.25rem 1rem; margin: 0; }
dt { color: var(--muted-foreground); }
dd { margin: 0; }
.decisions { display: grid; grid-template-columns: 1fr 1fr; gap: 0.5rem; }
.decisions > :global(:nth-child(3)) { grid-column: 1 / -1; }
.what-if { margin: 0; color: var(--muted-foreground); }
