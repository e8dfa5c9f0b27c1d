.help { width: min(40rem, 100vw - 2rem); }
h2 { outline: none; }
p { margin-block: 0.75rem; color: var(--muted-foreground); }
strong { color: var(--foreground); }
footer { margin-top: 1rem; text-align: end; }
