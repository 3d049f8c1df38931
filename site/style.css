@import "stet/look";

@palette { color: #3d4db7; gray: cool }

/* What has become of a minute has the same color on every screen. */
:root {
  --backed: light-dark(#16875f, #3fbf8f);
  --waiting: light-dark(#eba93a, #d9a03f);
  --granted: light-dark(#4a7fe0, #6f9df0);
  --returned: light-dark(#d1434b, #ee6b72);
}

/* Stripes mark the minutes that aren't excused, for those who can't tell the colors apart. */
.is-backed { --fill: var(--backed) }
.is-granted { --fill: var(--granted) }
.is-waiting { --fill: repeating-linear-gradient(135deg, #fff5 0 2px, transparent 2px 6px), var(--waiting) }
.is-returned { --fill: repeating-linear-gradient(90deg, #fff6 0 2px, transparent 2px 5px), var(--returned) }
.swatch { display: inline-block; flex: none; width: .8rem; height: .8rem; border-radius: 3px; background: var(--fill) }

.with-aside { display: grid; grid-template-columns: minmax(0, 1fr) 22rem; align-items: start; gap: 1rem }
@media (width < 60rem) { .with-aside { grid-template-columns: minmax(0, 1fr) } }

.alert { max-width: none }
.list small { white-space: normal; overflow-wrap: anywhere }
.combobox, label [role=combobox] { width: 100% }
.me { display: flex; align-items: center; gap: .5rem; color: inherit; text-decoration: none }
.short-form { max-width: 28rem }

/* A name may come with a long address, which has no spaces to break at. */
.tip, td.agent-name { overflow-wrap: anywhere }
td.agent-name { min-width: 9rem; white-space: normal }

.sign-in { width: 100%; max-width: 24rem; margin-inline: auto }
.signed-out { visibility: hidden }
.sign-in-again { width: 26rem; border: 0; background: none; box-shadow: none }
.sign-in-again[open] { display: grid; gap: 1rem }
.sign-in-again > .row { order: -1 }
.sign-in-again::backdrop { background: var(--background) }
