.tricks { display: grid; align-content: start; gap: 8px; overflow-y: auto; outline: none; scrollbar-width: thin }
h2 { display: flex; align-items: baseline; justify-content: space-between; margin: 4px 4px 0; font-size: 1.15rem }
h2 small { color: var(--muted-foreground); font: 0.8rem var(--font-sans); letter-spacing: 0 }
ul { display: grid; gap: 6px; margin: 0; padding: 0 }

.lesson { margin: 0; padding: 14px 12px 14px 34px; border: 1.5px dashed var(--border); border-radius: 14px; color: var(--muted-foreground) }
.lesson b { color: var(--foreground) }

.trick {
  display: grid;
  grid-template-columns: 64px minmax(0, 1fr) auto;
  align-items: center;
  gap: 10px;
  margin: 0;
  padding: 6px 4px 6px 8px;
  border: 1.5px solid transparent;
  border-radius: 14px;
  background: var(--card);
  transition: border-color 200ms;
}

/* A long list of portraits would slow every frame, if those out of sight were laid out too. */
.trick:nth-child(n + 9) { content-visibility: auto; contain-intrinsic-height: auto 64px }

.trick.dancing { border-color: var(--primary) }
.portrait { width: 64px; height: 64px; border-radius: 10px; background: linear-gradient(#71357c, #ee7d72) }
h3 { margin: 0; font-size: 1.05rem }
p { margin: 0; color: var(--muted-foreground); font-size: 0.76rem; line-height: 1.35 }
.facts { display: flex; flex-wrap: wrap; align-items: center; gap: 2px 8px; margin-top: 3px; color: var(--foreground) }
.buttons { display: grid }
.stale { color: #ffb070 }
.requested { color: var(--primary-foreground); background: var(--primary) }

/* A pile of notices (notices.css) lies over the last cards, so there's room to scroll those clear. */
.under-pile #repertoire { padding-bottom: var(--pile-height) }
.under-pile button { scroll-margin-bottom: calc(var(--pile-height) + 1rem) }
