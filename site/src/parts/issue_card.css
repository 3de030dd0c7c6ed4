header {
  --gap: .8rem;
  align-items: baseline;
  justify-content: start;
  margin-bottom: 1rem;
  padding-bottom: .6rem;
  border-bottom: 3px double var(--blank-page);
}
h2 { flex: none; margin: 0; font-size: 1.7rem }
.theme { font: italic 1.3rem var(--font-heading); color: var(--muted-foreground) }

.genres { display: grid; grid-template-columns: repeat(auto-fit, minmax(12rem, 1fr)); gap: 1.5rem }
.genre { display: grid; gap: .6rem; align-content: start }
h3 { margin: 0; font-size: .95rem; color: var(--genre) }
h3 small { font-weight: 400; color: var(--muted-foreground) }
.item { display: grid; justify-items: start; overflow-wrap: anywhere }
.length { white-space: nowrap }
.kept { color: var(--genre) }

.leaves { display: flex; flex-wrap: wrap; gap: 3px }
.leaf { width: 20px; height: 27px; border: 1px solid var(--blank-page); border-radius: 2px; background: var(--background) }

/* A page that's been set has lines of type, and the first page of a piece is inverted. */
.set {
  --type: var(--genre);
  --stock: color-mix(in srgb, var(--genre) 16%, var(--paper));
  padding: 4px 3px;
  border-color: var(--genre);
  background:
    repeating-linear-gradient(var(--type) 0 1px, transparent 1px 4px) content-box,
    var(--stock);
}
.opening { --type: var(--paper); --stock: var(--genre) }
