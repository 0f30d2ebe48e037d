.page {
  display: grid;
  grid-template: auto minmax(0, 1fr) / minmax(0, 1fr) 390px;
  gap: 12px 16px;
  max-width: 1600px;
  height: 100dvh;
  min-height: 600px;
  margin: auto;
  outline: none;
  padding: 12px 20px 18px;
}

header { grid-column: 1 / -1; display: flex; align-items: center; justify-content: space-between; gap: 8px }
h1 { margin: 0; font-size: clamp(1.25rem, 5vw, 1.7rem) }
h1 em { color: var(--primary) }
main { display: flex; flex-direction: column; gap: 10px }
aside { display: flex; flex-direction: column; gap: 10px; min-height: 0 }

/* In one column, the stage can stay in sight while everything else scrolls under it. */
@media (width < 1000px) {
  .page { display: flex; flex-direction: column; gap: 10px; height: auto; padding: 8px 10px 24px }
  main, aside { display: contents }
}
