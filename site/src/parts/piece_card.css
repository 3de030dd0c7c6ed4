.piece { display: grid; gap: .7rem; border-top: 3px solid var(--genre) }
.piece > :global(*) { margin: 0 }
.closed { border-top-color: var(--blank-page); background: none }
.closed h2 { color: var(--muted-foreground) }
header { display: flex; flex-wrap: nowrap; gap: .5rem; align-items: center }
header > div { flex: 1; min-width: 0; overflow-wrap: anywhere }
footer { --gap: .5rem }
.opinion { margin-inline-end: auto }
h2 { margin: 0 }

@media (max-width: 30rem) {
  .opinion { flex-basis: 100% }
}
