.scenes { display: flex; flex-direction: column; gap: 0.35rem; }

.scene {
  display: flex;
  flex: 1 0 auto;
  flex-wrap: wrap;
  place-content: center space-between;
  align-items: baseline;
  gap: 0.25rem 0.5rem;
  padding: 0.3rem 0.6rem 0.45rem;
  border-radius: 6px;
  background: color-mix(in srgb, var(--tone, var(--panel)) 9%, var(--panel));
}

.complete { --tone: var(--good); }
.at-risk { --tone: var(--risk); }
.lost { --tone: var(--bad); }
h3 { margin: 0; font: 600 0.93rem var(--font-sans); }
h3 span { color: var(--muted-foreground); }
.verdict { margin: 0; color: var(--tone, var(--muted-foreground)); font-size: 0.82rem; }

.tiles { display: grid; grid-template-columns: repeat(5, minmax(0, 1fr)); gap: 4px; width: 100%; }

.tile {
  position: relative;
  display: grid;
  place-items: center;
  aspect-ratio: 2;
  min-height: 0;
  padding: 0;
  overflow: hidden;
  border: 1px solid #7d8597;
  border-radius: 3px;
  font: 0.85rem var(--font-slate);
}

.tile.essential { background: #2b303d; font-weight: 700; }
.tile.optional { border-style: dashed; }
.tile:hover { filter: brightness(1.2); }
.tile :global(.heart) { position: absolute; inset: 2px 2px auto auto; }
.doubtful { border-color: var(--risk); color: var(--risk); }
.gone { opacity: 0.5; text-decoration: line-through; }
.exposed { border-width: 0; }
.exposed .slate, .mark { position: absolute; padding: 0 0.2rem; font-size: 0.65rem; line-height: 1.25; }
.exposed .slate { inset: 0 auto auto 0; background: #000b; color: #fff; }
.mark { inset: auto 0 0 auto; background: var(--light); color: var(--ink); }
.mismatched { border: 2px solid var(--bad); }
.mismatched .mark { background: var(--bad); }

@media (width < 68rem) {
  .column { grid-column: 1 / -1; }
  .scenes { display: grid; flex: none; grid-template-columns: repeat(auto-fill, minmax(min(20rem, 100%), 1fr)); }
}
