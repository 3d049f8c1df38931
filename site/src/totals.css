.totals-bar { display: flex; gap: 1px; overflow: hidden; width: 100%; height: .5rem; border-radius: .25rem }
.totals-bar span { min-width: 2px; background: var(--fill) }

.totals { display: grid; grid-template-columns: repeat(auto-fit, minmax(9.5rem, 1fr)); gap: .6rem .25rem; margin: 0 }
.totals dt { display: flex; align-items: center; gap: .4rem; color: var(--muted-foreground); font-size: .8125rem; font-weight: 400 }
.totals dd { margin: 0; padding-inline-start: 1.2rem; font-weight: 600; font-variant-numeric: tabular-nums }

/* In a narrow column, each figure goes beside its name. */
.totals.in-rows { grid-template-columns: 1fr; gap: .4rem }
.in-rows div { display: flex; justify-content: space-between }
