.progress { display: grid; grid-template-columns: repeat(auto-fit, minmax(14rem, 1fr)); gap: .75rem; margin-bottom: 1.5rem; padding: 0 }
.progress li {
  display: flex;
  align-items: center;
  gap: .75rem;
  margin: 0;
  padding-top: .75rem;
  border-top: 3px solid var(--border);
}
.progress small { display: block; color: var(--muted-foreground) }
.mark { display: grid; flex: none; place-items: center; width: 2rem; height: 2rem; border-radius: 50%; background: var(--muted); font-weight: 600 }
.progress [aria-current] { border-color: var(--primary) }
[aria-current] .mark { background: var(--primary); color: var(--primary-foreground) }
.progress .done { border-color: var(--backed) }
.done .mark { background: var(--backed); color: var(--background) }

.sealed { display: grid; justify-items: center; gap: .75rem; padding-block: 3.5rem; text-align: center }
.sealed > :global(svg) { width: 2.5rem; height: 2.5rem; color: var(--muted-foreground) }
.sealed p { max-width: 30rem }

.supported { border-color: var(--backed); background: color-mix(in srgb, var(--backed) 7%, var(--card)) }
.refusal { max-width: 22rem; font-weight: 500 }
