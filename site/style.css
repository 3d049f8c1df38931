@import "stet/look";

@palette { color: #3d4db7; gray: cool }

/* What has become of a minute has the same color on every screen. */
:root {
  --backed: light-dark(#16875f, #3fbf8f);
  --waiting: light-dark(#eba93a, #d9a03f);
}

.me { display: flex; align-items: center; gap: .5rem; color: inherit; text-decoration: none }
.short-form { max-width: 28rem }

.sign-in { width: 100%; max-width: 24rem; margin-inline: auto }
.signed-out { visibility: hidden }
.sign-in-again { width: 26rem; border: 0; background: none; box-shadow: none }
.sign-in-again[open] { display: grid; gap: 1rem }
.sign-in-again > .row { order: -1 }
.sign-in-again::backdrop { background: var(--background) }
fieldset[name=code] { display: contents }
