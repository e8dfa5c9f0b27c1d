.monitor { position: relative; flex: none; margin: 0; overflow: hidden; border-radius: var(--radius); }

/* In a short window the picture shrinks, between black bars, so that the calls stay in view. */
@media (width >= 68rem) {
  .monitor { flex: 1 1 0px; min-height: 8rem; max-height: max-content; background: #000; }
  .monitor::before { content: ""; display: block; aspect-ratio: 2; }
  .monitor :global(.frame) { position: absolute; inset: 0; width: auto; height: 100%; aspect-ratio: 2; margin-inline: auto; }
}

figcaption { position: absolute; inset: 0.5rem 0.5rem auto; display: flex; justify-content: space-between; align-items: start; gap: 0.5rem; margin: 0; }
figcaption span { padding: 0.15rem 0.5rem; border-radius: 4px; background: #000a; color: #fff; font: 0.75rem/1.4 var(--font-slate); }
