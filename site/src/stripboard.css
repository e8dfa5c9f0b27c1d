.strips { display: flex; flex-direction: column; gap: 3px; }

.gap { display: flex; flex-wrap: wrap; gap: 0 1rem; margin: 0; color: var(--muted-foreground); font-size: 0.78rem; }
.gap span { display: flex; align-items: center; gap: 0.35rem; padding: 0.2rem 0 0.35rem 0.6rem; }

.strip {
  display: flex;
  align-items: center;
  gap: 0.6rem;
  width: 100%;
  padding: 0.3rem 0.6rem;
  border: 1px solid var(--light);
  border-radius: 3px;
  line-height: 1.2;
  text-align: start;
}

.strip.essential { background: var(--light); color: var(--ink); }
.strip.optional { background: none; border-style: dashed; color: var(--light); }
.strip.lunch { --light: var(--lunch); background: var(--light); color: var(--ink); }
.lunch :global(svg) { width: 1.3rem; height: 1.3rem; }
button.strip:hover { filter: brightness(1.12); }
.start { font: 0.8rem var(--font-slate); }
.slate { font-family: var(--font-slate); }
.strip .slate { font-size: 1.1rem; }
.about { display: grid; flex: 1; }
.about small { color: inherit; font-size: 0.76rem; font-weight: 400; opacity: 0.85; }
.flag { padding: 0.1rem 0.4rem; border-radius: 1rem; background: #2b303d; color: #fff; font-size: 0.72rem; }

.drops { display: grid; gap: 0.3rem; padding-top: 0.6rem; border-top: 1px solid var(--line); }
.drops h3 { margin: 0; font: 600 0.9rem var(--font-sans); }
.drops small { color: var(--muted-foreground); }
.slates { display: flex; flex-wrap: wrap; align-items: center; gap: 0.25rem; margin: 0; font-size: 0.85rem; }
.slates > :first-child { width: 4.2rem; color: var(--muted-foreground); }
.slates .slate { padding: 0.1rem 0.4rem; border: 1px dashed var(--muted-foreground); border-radius: 3px; }
.slates .essential { border: 1px solid var(--bad); background: var(--bad); color: var(--ink); }

@media (width < 68rem) { .strips { flex: none; max-height: 24rem; } }
