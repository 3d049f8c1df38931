.calendar { display: grid; grid-template-columns: repeat(7, minmax(0, 1fr)); gap: 3px; font-variant-numeric: tabular-nums }
.weekday { color: var(--muted-foreground); text-align: center }
.square { display: grid; min-width: 0; border-radius: .4rem }
.today { outline: 1.5px solid var(--primary); outline-offset: -1px; font-weight: 700 }

.future, .square > :global(a) {
  display: grid;
  align-content: start;
  justify-items: center;
  gap: .2rem;
  min-height: 2.6rem;
  padding: .35rem;
  border-radius: inherit;
  color: inherit;
  text-decoration: none;
}
.future { color: var(--muted-foreground); opacity: .6 }
.square > :global(a:hover) { background: var(--muted) }
.square > :global(a[aria-current]) { background: color-mix(in srgb, var(--primary) 15%, transparent) }

.month-picker { display: flex; align-items: center; gap: .25rem }
.month-picker h2 { flex: 1; min-width: 8.5rem; margin: 0 }
