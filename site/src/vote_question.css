fieldset { display: grid; gap: 0.75rem; min-width: 0; margin-inline-start: calc(var(--depth) * min(1.5rem, 2vw)); scroll-margin: 5rem; overflow-wrap: anywhere }
fieldset.missing { border-color: var(--destructive) }

/* A floated legend sits inside its card, and not on the border. */
legend { float: left; display: grid; gap: 0.4rem; width: 100%; margin: 0; padding: 0 }
legend h3 { font-size: 1.15rem }

.condition { display: flex; flex-wrap: wrap; align-items: center; gap: 0.35rem; color: var(--muted-foreground); font-size: 0.85rem; font-weight: normal }
.condition b { padding: 0.05rem 0.55rem; border-radius: 1rem; background: var(--muted); color: var(--foreground); font-weight: 500 }

legend + p { margin-top: -0.5rem }

.options { display: grid; grid-template-columns: repeat(auto-fit, minmax(min(15rem, 100%), 1fr)); gap: 0.6rem }

.option {
  display: flex;
  align-items: stretch;
  gap: 0.7rem;
  width: auto;
  padding: 0.8rem 0.9rem;
  border: 1px solid var(--wire);
  border-radius: var(--radius);
}

fieldset:enabled .option:hover { border-color: var(--sun); cursor: pointer }
.option:has(:checked) { border-color: var(--sun); background: var(--sun-wash); box-shadow: 0 0 0 1px var(--sun) }
.option input { flex: none; align-self: start; margin-top: 0.15rem }
.option-words { display: grid; flex: 1; grid-template-rows: 1fr; align-items: start; gap: 0.35rem }
.running-total { color: var(--muted-foreground); font-weight: 500 }
.whole-job { margin-top: -0.35rem; color: var(--foreground); font-weight: 500 }

.reassurance { display: flex; gap: 0.5rem; color: var(--primary-text); font-size: 0.875rem }
.reassurance :global(svg) { flex: none; margin-top: 0.15rem }
