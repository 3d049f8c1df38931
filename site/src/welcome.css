.welcome {
  display: grid;
  grid-template-columns: repeat(auto-fit, minmax(min(20rem, 100%), 1fr));
  align-content: center;
  align-items: center;
  gap: 2rem 4rem;
  max-width: 62rem;
  min-height: 100dvh;
  margin-inline: auto;
  padding: 1.5rem;
}
h1 { font-size: clamp(2rem, 5vw, 3rem); line-height: 1.1 }
p { color: var(--muted-foreground); font-size: 1.1rem }
.band { fill: var(--backed); opacity: .14 }
.alone { fill: var(--waiting) }
.together { fill: var(--backed) }
