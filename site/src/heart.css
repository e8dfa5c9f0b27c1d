.heart { display: grid; color: #ff6b8b; }
.heart :global(svg) { width: 1rem; height: 1rem; fill: currentColor; filter: drop-shadow(0 0 1px #000); }
