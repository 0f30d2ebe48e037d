.pads { display: grid; grid-template-columns: repeat(4, 1fr) 1.7fr 1.2fr; gap: 10px }

.pad {
  display: flex;
  flex-direction: column;
  align-items: center;
  justify-content: center;
  gap: 4px;
  min-width: 0;
  height: 84px;
  padding: 0 8px;
  border-radius: 16px;
  color: var(--skin);
  background: color-mix(in oklab, var(--skin) 17%, var(--card));
  box-shadow: inset 0 -4px color-mix(in oklab, var(--skin) 45%, var(--card));
  touch-action: manipulation;
  user-select: none;
  transition: background 200ms, color 200ms, translate 120ms;
}

.pad strong { display: flex; align-items: center; gap: 8px; font: 700 1.3rem var(--font-heading) }
.pad kbd { color: inherit; background: none; border-color: currentColor; border-radius: 5px; padding-inline: 7px }
.pad.ringing { color: var(--background); background: var(--skin); translate: 0 3px; transition: none }

.drum-boom { --skin: #ff8f9b }
.drum-dum { --skin: #ffb070 }
.drum-tak { --skin: #7fdcc6 }
.drum-tik { --skin: #a9b8ff }
.applause { --skin: var(--primary) }
.applause.deserved { color: var(--primary-foreground); background: var(--skin) }
.nap { --skin: #d3b5ff }
.nap small { color: inherit }

@media (width < 640px) {
  .pads { grid-template-columns: repeat(4, 1fr); gap: 8px }
  .applause, .nap { grid-column: span 2; height: 64px }
  .pad kbd { display: none }
}
