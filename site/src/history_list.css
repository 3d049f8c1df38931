.history { margin: .4rem 0 0; padding: 0 0 0 .75rem; border-left: 2px solid var(--border); list-style: none; font-size: .8125rem }
.history li { margin: 0; padding-block: .1rem; overflow-wrap: anywhere }
.outcome { display: inline-flex; align-items: center; gap: .4rem; font-size: .8125rem; white-space: nowrap }
