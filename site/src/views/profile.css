.profile { display: grid; grid-template-columns: minmax(0, 1fr); gap: 6px; padding: 10px 14px 12px; border-radius: 16px; background: var(--card) }
header, label { display: flex; align-items: center; justify-content: space-between; gap: 6px; color: var(--muted-foreground) }
label { min-width: 0 }
small { white-space: nowrap }

input {
  width: auto;
  min-width: 0;
  max-width: 13rem;
  margin-left: -4px;
  padding: 0 4px;
  border-color: transparent;
  background: none;
  box-shadow: none;
  color: var(--foreground);
  font: 700 1.5rem var(--font-heading);
  field-sizing: content;
}

.title { margin: -4px 0 0; color: var(--primary); font: italic 1.1rem var(--font-heading) }
.blend { display: flex; gap: 3px; height: 8px; margin-top: 4px }
.blend i { border-radius: 4px; background: var(--part); transition: width 500ms }
.shares { display: flex; flex-wrap: wrap; gap: 0 14px; margin: 0; padding: 0; font-size: 0.78rem; list-style: none }
.shares li { margin: 0; color: var(--part) }
