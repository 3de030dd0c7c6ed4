.letter { --gap: .8rem; outline: none }
.tools { --gap: .4rem }

.sheet {
  padding: clamp(1.25rem, 4vw, 2.5rem);
  border-top: 6px solid;
  /* This is the striped edge of an airmail envelope. */
  border-image: repeating-linear-gradient(
    135deg, #27688f 0 14px, transparent 14px 22px, #b5452f 22px 36px, transparent 36px 44px
  ) 6;
  background: var(--paper);
  box-shadow: 0 1px 2px #0002, 0 8px 24px -8px #0003;
  font: 1.1rem/1.5 var(--font-heading);
  white-space: pre-wrap;
  overflow-wrap: anywhere;
}

.unwritten {
  display: grid;
  gap: .5rem;
  justify-items: center;
  padding: 4rem 2rem;
  border: 2px dashed var(--blank-page);
  border-radius: var(--radius);
  color: var(--muted-foreground);
  text-align: center;
}
