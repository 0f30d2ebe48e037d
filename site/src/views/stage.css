.stage { position: relative; flex: 1; min-height: 300px; overflow: hidden; border-radius: 20px; color: #fff6ec }
.stage > svg { position: absolute; inset: 0; width: 100%; height: 100% }
.performer { will-change: transform }
.thought { fill: #fff6ec; font: italic 700 54px var(--font-heading) }

/* The tempo and the move share a row, so that the move wraps before it can reach the tempo. */
.headlines { position: absolute; inset: 0 0 auto; display: flex; align-items: start; gap: 8px }

.guess { flex: none; display: grid; margin: 16px 0 0 22px }
.guess strong { font: 700 2.8rem/1 var(--font-heading); font-variant-numeric: lining-nums tabular-nums }
.count { margin-left: 0.15em; font: 700 1.4rem/1 var(--font-heading); font-variant-numeric: lining-nums; white-space: nowrap }
.guess small { color: var(--primary); font: italic 1.1rem var(--font-heading) }

.bubble path { fill: #fff3b8 }
.bubble text { fill: #33204a; font: italic 700 19px var(--font-heading); text-anchor: middle }

.heart { fill: #ffd83a; opacity: 0; animation: float-up 1.25s ease-out }
g:nth-child(even) > .heart { fill: #ffb3c1 }

.scenery, .performer { transition: filter 900ms }
.night .scenery { filter: brightness(0.45) hue-rotate(-70deg) }
.night .performer { filter: brightness(0.8) }
.snore { fill: white; font: italic 700 52px var(--font-heading); opacity: 0; animation: float-up 2.4s linear infinite }

@keyframes float-up {
  from { scale: 0.3 }
  20%, 60% { opacity: 1 }
  to { translate: 0 -150px }
}

@media (width < 1000px) {
  .stage { flex: none; height: var(--narrow-stage-height) }
  .stage > svg { height: calc(100% - 22px); overflow: visible }
  .guess { margin: 12px 0 0 14px }
  .guess strong { font-size: 2rem }
  .count { font-size: 1.15rem }
}

@media (width < 1000px) and (height >= 640px) {
  .stage { position: sticky; top: 0; z-index: 1; box-shadow: 0 0 0 10px var(--background) }
}
