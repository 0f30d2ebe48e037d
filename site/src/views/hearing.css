.hearing { display: grid; grid-template-columns: minmax(0, 1fr) auto; overflow: hidden; border-radius: 16px; background: var(--card) }
.hearing > svg { width: 100%; height: 84px }

text { fill: var(--muted-foreground); font-size: 12px }
.future { fill: #2d2650 }
.heard, .heard-key { fill: #ff8f9b }
.danced-key { fill: var(--primary) }
.danced, .expected { stroke: var(--primary); stroke-width: 2.5; stroke-linecap: round }
.expected { stroke-dasharray: 2 6 }
.one { stroke: var(--foreground); stroke-width: 5 }
.expected.one { stroke-dasharray: 3 8 }
.numeral { fill: var(--foreground); font-size: 14px; font-weight: 700 }

.paces { display: grid; align-content: center; gap: 2px; margin: 0; padding: 0 12px 0 18px; font-size: 0.82rem }
.paces:has([data-part=wings]) { line-height: 1.25 }
.paces li { display: grid; grid-template-columns: 2.6rem 52px 5.2rem; align-items: center; gap: 8px; margin: 0 }
.paces b { color: var(--part) }
.paces path { stroke: var(--border); stroke-width: 3; stroke-linecap: round }
.paces circle { fill: var(--part) }

@media (width < 640px) {
  .hearing { grid-template-columns: minmax(0, 1fr) }
  .paces { grid-auto-flow: column; grid-auto-columns: 1fr; padding: 6px 12px 8px; font-size: 0.75rem }
  .paces li { display: block }
  /* Four paces don't fit across a phone beside their names. */
  .paces:has([data-part=wings]) b { display: block }
  .paces svg { display: none }
}
