.decisions { margin: 0; padding: 0; list-style: none }
.decisions > li { margin: 0; padding-block: .7rem; border-top: 1px solid var(--border) }
.decisions > li:last-child { padding-bottom: 0 }
form { margin-top: .6rem }
