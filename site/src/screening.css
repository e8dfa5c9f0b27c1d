.screening { position: relative; flex: none; margin: 0; overflow: hidden; border-radius: var(--radius); background: #000; }
.backdrop { opacity: 0.45; }
.push-in { animation: push-in 2.6s linear forwards; }
@keyframes push-in { to { scale: 1.04; } }

p { position: absolute; inset-inline: 1rem; margin: 0; color: #fff; text-align: center; }
.title-card { top: 30%; font: italic clamp(1.6rem, 3vw, 2.6rem) var(--font-heading); }
.subtitle { bottom: 0.7rem; width: fit-content; margin-inline: auto; padding: 0.1rem 0.6rem; background: #000a; font-size: 1.1rem; }

button { position: absolute; top: 0.5rem; right: 0.5rem; }
button.primary { top: 60%; right: 50%; translate: 50%; }
