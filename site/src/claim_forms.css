.fields { display: grid; grid-template-columns: 1.4fr 1fr 1fr; gap: 1rem }
.time { position: relative; min-width: 0 }
.time button { position: absolute; inset-block-start: 0; inset-inline-end: 0; min-height: 0; padding: 0 }
.claim-editor { flex: 1 }
footer small { margin-inline-end: auto; align-self: center }

@media (width < 40rem) {
  .fields { grid-template-columns: 1fr 1fr }
  .fields > :first-child { grid-column: 1 / -1 }
}
