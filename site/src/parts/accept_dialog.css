.sides { display: grid; gap: 1.5rem }
.choices, .outcome { display: grid; gap: .4rem; align-content: start }
.outcome { gap: 1rem }

/* A fixed height keeps the choices under the pointer as the outcome grows and shrinks. */
@media (min-width: 44rem) {
  .sides { grid-template-columns: 18rem 1fr; height: min(25.5rem, 58vh) }
  .choices, .outcome { overflow-y: auto }
}

.choice {
  display: flex;
  gap: .7rem;
  align-items: center;
  width: auto;
  padding: .5rem .8rem;
  border: 1px solid var(--border);
  border-radius: var(--radius);
  cursor: pointer;
}
.choice:has(:checked) { border-color: var(--primary); background: var(--selected) }
.choice small { display: block }
.success { color: var(--success) }
.warning { color: var(--warning) }

#likely strong { display: block; font: 700 2rem/1.15 var(--font-heading) }
h3 { font-size: .95rem }
#threats h3, #if-permitted h3 { color: var(--destructive) }
