.chart { display: grid; overflow-x: auto }
.lane { display: flex; gap: 1rem; align-items: center; padding-block: .6rem; min-width: min-content }
.lane + .lane { border-top: 1px solid var(--border) }
small { color: var(--muted-foreground); white-space: nowrap }

.label {
  display: grid;
  flex: none;
  align-self: stretch;
  width: 9.5rem;
  position: sticky;
  left: 0;
  background: var(--paper);
}
.wait { font: 700 1.5rem/1.1 var(--font-heading); color: var(--genre) }

.issue { flex: 1; min-width: 7rem }
.gauge { display: flex; height: 1.15rem; border-radius: 3px; overflow: hidden; background: var(--blank-page) }
.used { background: var(--genre) }
.new {
  border: 2px solid var(--genre);
  background: repeating-linear-gradient(135deg, var(--genre) 0 2px, var(--paper) 2px 6px);
}
.landing small { color: var(--genre); font-weight: 700 }

@media (max-width: 40rem) {
  .label { width: 7.5rem }
  .wait { font-size: 1.25rem }
}
