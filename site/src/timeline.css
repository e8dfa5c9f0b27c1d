.timeline { --names: 3.75rem; position: relative; display: grid; grid-column: 1 / -1; grid-template-columns: var(--names) 1fr; gap: 3px 0; font-size: 0.75rem; line-height: 1; }
.name { align-self: center; color: var(--muted-foreground); }
.keyed { display: contents; }
.lane { position: relative; height: 0.95rem; }
.hours span { position: absolute; padding-left: 3px; border-left: 1px solid var(--line); color: var(--muted-foreground); }
.sky { height: 2.3rem; overflow: hidden; border-radius: 5px; font-size: 0.85rem; }
.camera { height: 1.8rem; border-radius: 5px; background: var(--panel); }

.bar {
  container-type: inline-size;
  position: absolute;
  inset-block: 0;
  display: flex;
  align-items: center;
  justify-content: center;
  gap: 0.3rem;
  overflow: hidden;
  white-space: nowrap;
  transition: left 0.6s, width 0.6s;
}

.bar:focus-visible { z-index: 1; outline: 2px solid #fff; outline-offset: -2px; }

.sky-sun { background: linear-gradient(#f9e9a8, #f1cf58); color: var(--ink); }
.sky-cloud { background: linear-gradient(#8ba3ba, #b4c8da); color: var(--ink); }
.sky-golden { background: linear-gradient(90deg, #fbb55c, #fa8a5c 65%, #c9657f); color: var(--ink); }
.sky-dark { background: linear-gradient(90deg, #433a7c, #1a2050); color: #d8daf5; }

.shot { border-radius: 3px; font: 700 0.75rem var(--font-slate); }
.shot.essential { background: var(--light); color: var(--ink); }
.shot.optional { border: 1px dashed var(--light); color: var(--light); }
.lunch { border-radius: 3px; background: var(--lunch); color: var(--ink); font-weight: 600; }
.spoiled { inset-block: 25%; border-radius: 3px; background: #d1554a; }
.rigging { inset-block: 44%; background: #596073; }

.makeup { background: repeating-linear-gradient(135deg, #46303f 0 4px, #2a2029 4px 8px); color: #f3cfe3; }
.on-set { background: #2b303d; }
.called, .worked { inset-block: 3px; border-radius: 2px; background: var(--light, #8791a8); }
.left { justify-content: start; padding-left: 0.3rem; border-left: 2px solid var(--bad); color: var(--muted-foreground); }

.past { position: absolute; inset: 1rem 0 0 var(--names); pointer-events: none; }
.past div { height: 100%; border-right: 2px solid #fff; background: #0f111755; transition: width 0.6s; }

/* A label is left out if its bar is too narrow for it. */
@container (width < 14px) { .shot span { display: none; } }
@container (width < 38px) { .lunch span { display: none; } }
@container (width < 66px) { .left span, .sky span { display: none; } }
@container (width < 90px) { .makeup span, .sky-golden span { display: none; } }

@media (width < 40rem) { .hours span:nth-child(even) { display: none; } }
