.timeline {
  --names: 10.5rem;
  position: relative;
  display: grid;
  gap: 4px;
  margin-inline-end: 1.1rem;
  padding-block: 1.9rem .4rem;
  font-size: .8125rem;
}

.backdrop { position: absolute; inset: 1.4rem 0 0 var(--names) }
.band { position: absolute; inset-block: 0; background: var(--backed); opacity: .13 }
.tick { position: absolute; inset-block: 0; border-left: 1px solid var(--border) }
.tick span {
  position: absolute;
  bottom: 100%;
  translate: -50% -.15rem;
  color: var(--muted-foreground);
  font-size: .75rem;
  font-variant-numeric: tabular-nums;
}

.lane { display: grid; grid-template-columns: var(--names) 1fr; align-items: center }
.name { overflow: hidden; padding-inline-end: .75rem; text-overflow: ellipsis; white-space: nowrap }
.has-address .name { white-space: normal; overflow-wrap: anywhere }
.name small { display: block; color: var(--muted-foreground) }
.track { position: relative; height: 1.15rem }
.bar { position: absolute; inset-block: 0; min-width: 3px; border-radius: 3px; background: var(--fill) }

.set-aside { margin-top: -2px; margin-bottom: 2px }
.set-aside .caption { color: var(--returned); font-size: .75rem }
.set-aside .track { height: .7rem }
.set-aside .bar { border: 2px dashed var(--returned); background: none }

.headcounts { margin-bottom: .5rem; font-weight: 500 }
.headcounts .track { height: 4rem; border-bottom: 1px solid var(--muted-foreground) }
.column { position: absolute; bottom: 0; min-width: 1px; background: light-dark(#b4bac8, #565e70) }
.column.enough { background: var(--backed) }
.threshold { position: absolute; inset-inline: 0; border-top: 1px dashed var(--foreground); pointer-events: none }

.as-text :global(ul) { columns: 22rem; margin-block: .5rem 0; padding: 0; font-size: .8125rem; list-style: none; overflow-wrap: anywhere }
.as-text li { margin: 0 }

@media (width < 40rem) {
  .timeline { --names: 6.25rem }
  .tick:nth-last-child(even) span { display: none }

  /* There's no room for an address beside its bar, so it goes above. */
  .has-address { margin-block: .4rem }
  .has-address .name { position: relative; grid-column: 1 / -1 }
  .has-address .track { grid-column: 2 }
}
