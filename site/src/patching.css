/* This has room for a job's two buttons, so that nothing wraps differently when they come. */
.patching { display: flex; justify-content: end; gap: 0.5rem; min-width: 14.5em; }

#preview {
  grid-column: 1 / -1;
  display: flex;
  flex-wrap: wrap;
  align-content: start;
  column-gap: 0.6rem;
  min-height: 1.3em;
  font-weight: 600;
  font-variant-numeric: tabular-nums;
  line-height: 1.3;
  color: var(--gold);
}

#preview p { margin: 0; }

@media (max-width: 1240px) {
  #preview { min-height: 2.6em; font-size: 0.9rem; }
}

@media (max-width: 640px) {
  .patching { flex: 1 0 100%; flex-wrap: wrap; }
  .patching > * { flex: auto; }
  #preview { min-height: 5.2em; font-size: 0.85rem; }
}

/* The sizes, Cancel and Go still share one line. */
@media (max-width: 400px) {
  .patching { gap: 0.25rem; }
  .patching button { flex: auto; padding-inline: 0.4rem; }
}
