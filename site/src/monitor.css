.monitor { position: relative; flex: none; margin: 0; overflow: hidden; border-radius: var(--radius); }

figcaption { position: absolute; inset: 0.5rem 0.5rem auto; display: flex; justify-content: space-between; align-items: start; gap: 0.5rem; margin: 0; }
figcaption span { padding: 0.15rem 0.5rem; border-radius: 4px; background: #000a; color: #fff; font: 0.75rem/1.4 var(--font-slate); }
