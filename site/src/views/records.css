.jukebox { display: grid; gap: 8px; padding: 12px 14px; border-radius: 16px; background: var(--card) }
header { display: flex; align-items: center; justify-content: space-between }
h2 { margin: 0; font-size: 1.15rem }

.records { display: grid; grid-template-columns: 1fr 1fr; grid-auto-rows: 1fr; gap: 6px }
.records button { padding-block: 4px; line-height: 1.15; text-align: start; white-space: normal }
button { justify-content: start; padding-inline: 10px; border-color: transparent; background: #322a58 }
button:hover { background: #40366f }
button[aria-pressed="true"] { color: var(--primary-foreground); background: var(--primary) }

.tempo { display: grid; grid-template-columns: 1fr 4.2rem; align-items: center; color: var(--muted-foreground); text-align: right }
.tempo input { width: 100%; accent-color: var(--primary) }
