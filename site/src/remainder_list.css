.remainders { margin: 0; padding: 0; list-style: none }
.remainders > li {
  display: grid;
  grid-template-columns: 17rem 1fr 15rem;
  align-items: start;
  gap: .5rem 1rem;
  margin: 0;
  padding-block: .75rem;
  border-top: 1px solid var(--border);
}
.remainders form { grid-column: 1 / -1 }
.who strong { overflow-wrap: anywhere }
.who small, q { display: block }
.evidence { min-width: 0 }
.clues { display: flex; flex-wrap: wrap; gap: .35rem }
.reason { align-self: center; overflow-wrap: anywhere }
q { margin-top: .3rem; overflow-wrap: anywhere }
.verdict { justify-content: end }

@media (width < 56rem) {
  .remainders > li { grid-template-columns: 1fr }
  .verdict { justify-content: start }
}
