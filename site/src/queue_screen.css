.to-do li { position: relative }
.to-do li > :global(*) { align-self: center; margin-block: 0 }
.to-do li > :global(svg) { color: var(--muted-foreground) }
.to-do a { color: inherit; font-weight: 600; text-decoration: none }
.to-do a::after { content: ""; position: absolute; inset: 0 }
.to-do a:hover { color: var(--primary-text) }

.dot { flex: none; width: .45rem; height: .45rem; border-radius: 50%; background: var(--waiting) }
.dot.finished { background: var(--backed) }
