.verdicts { display: grid; gap: .3rem; padding: 0; list-style: none }
.verdicts li { display: grid; grid-template-columns: 3.4rem 1fr; align-items: baseline; margin: 0 }
.vote { font-size: .85rem; color: var(--muted-foreground) }
.vote-yes { color: var(--success) }
.vote-no { color: var(--destructive) }
q { font: italic 1.05rem var(--font-heading); color: var(--muted-foreground) }
.ballot { display: grid; grid-template-columns: 7.5rem 1fr; gap: .6rem; align-items: end }
