/* It hangs from the top, so the choices stay under the pointer as the outcome grows and shrinks. */
dialog { margin-top: 1rem; max-height: calc(100dvh - 2rem) }

.sides { display: grid; gap: 1.5rem }
.choices, .outcome { display: grid; gap: .4rem; align-content: start }
.outcome { gap: 1rem }

@media (min-width: 44rem) {
  .sides { grid-template-columns: 18rem 1fr }
}

/* A scroll bar may be hidden, so whatever has more below says so. This takes no room of its own. */
dialog, .side { scroll-padding-bottom: 2rem }
dialog { container-type: scroll-state }
.more {
  position: sticky;
  bottom: 0;
  width: fit-content;
  margin: -1.75rem auto 0;
  padding-inline: .9rem;
  border-radius: 1rem;
  background: var(--primary);
  color: var(--primary-foreground);
  font-size: .85rem;
  line-height: 1.75rem;
  visibility: hidden;
}
@container scroll-state(scrollable: bottom) {
  .more { visibility: visible }
}
.side .more { display: none }
/* The dialog's own fits in its bottom padding, to cover as little as it can. */
form + .more { bottom: -1.5rem; margin-top: -1.25rem; line-height: 1.25rem }

/* In a large window each side scrolls by itself. In a small one, or a browser that can't show the
   notice, the whole dialog scrolls, and its buttons come after its last line. */
@media (min-width: 44rem) and (min-height: 35rem) {
  dialog[open], form { display: flex; flex-direction: column }
  form, .sides, [aria-live] { min-height: 0 }
  .sides { grid-template-rows: minmax(0, 1fr) }
  [aria-live] { display: grid }
  .side { overflow-y: auto; container-type: scroll-state }
  .side .more { display: block }
}
@supports not (container-type: scroll-state) {
  form { flex: none }
}

.choice {
  display: flex;
  gap: .7rem;
  align-items: center;
  width: auto;
  padding: .5rem .8rem;
  border: 1px solid var(--border);
  border-radius: var(--radius);
  cursor: pointer;
}
.choice:has(:checked) { border-color: var(--primary); background: var(--selected) }
.choice:has(:disabled) { cursor: not-allowed }
.choice:has(:disabled) b { color: var(--muted-foreground) }
.choice small { display: block }
.success { color: var(--success) }
.warning { color: var(--warning) }

#likely strong { display: block; font: 700 2rem/1.15 var(--font-heading) }
h3 { font-size: .95rem }
#threats h3, #meanwhile h3, #if-permitted h3 { color: var(--destructive) }
