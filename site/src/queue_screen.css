.to-do li { position: relative }
.to-do li > :global(*) { align-self: center; margin-block: 0 }
.to-do li > :global(svg) { color: var(--muted-foreground) }
.to-do a { color: inherit; font-weight: 600; text-decoration: none }
.to-do a::after { content: ""; position: absolute; inset: 0 }
.to-do a:hover { color: var(--primary-text) }

.dot { flex: none; width: .45rem; height: .45rem; border-radius: 50%; background: var(--waiting) }
.dot.finished { background: var(--backed) }

@media (width < 40rem) {
  .to-do li { flex-wrap: wrap; row-gap: .35rem }
  .to-do li > div { flex-basis: 100% }
  .to-do li > :global(svg) { display: none }
}
