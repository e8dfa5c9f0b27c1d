.outcome { margin: 0.2rem 0 0; font-size: 1.45rem; font-weight: 500; outline: none; }
.favorite { margin: 0; }
dl { display: grid; grid-auto-columns: 1fr; grid-auto-flow: column; gap: 0.5rem; margin: 0; }
dt { color: var(--muted-foreground); font-size: 0.82rem; }
dd { margin: 0; }
.scores dd { font-size: 1.5rem; font-weight: 600; }

.shares { display: flex; flex: none; height: 0.7rem; overflow: hidden; border-radius: 1rem; background: var(--panel); }
.shares div { background: var(--share); }
.spent div { padding-left: 0.5rem; border-left: 3px solid var(--share); }
.spent-on-usable_takes { --share: var(--good); }
.spent-on-spoiled_takes { --share: #d1554a; }
.spent-on-rigging { --share: #8791a8; }
.spent-on-waiting { --share: #3d4456; }
.spent-on-lunch { --share: var(--lunch); }

.takes { min-height: 0; max-height: 100%; }
@media (width < 68rem) { .takes { max-height: 23rem; } }
