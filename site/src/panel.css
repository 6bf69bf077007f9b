.panel {
  display: grid;
  grid-template-columns: minmax(0, 1fr) auto;
  grid-auto-rows: max-content;
  align-items: center;
  gap: 0.55rem 1.5rem;
  padding: 0.7rem 1.5rem 0.6rem;
  overflow-y: auto;
  overscroll-behavior: contain;
}

/* Every hint lies unseen under the advice, so the panel keeps its height and the map its place. */
.advice { display: grid; margin: 0; font-size: 1rem; line-height: 1.25; }
.advice span { grid-area: 1 / 1; }
.advice [data-room-for]::before { content: attr(data-room-for); visibility: hidden; }

/* While marking, the advice keeps its height, so that the map doesn't move under a drag. */
.marking .advice { min-height: 2.5em; }

.actions { display: flex; flex-wrap: wrap; justify-content: end; gap: 0.5rem; }
.gauges, footer { grid-column: 1 / -1; }

.gauges {
  display: grid;
  grid-template-columns: 1.3fr 1fr 1.1fr minmax(8.5rem, 1fr) 1.3fr;
  gap: 0.6rem 2rem;
}

.report { grid-template-columns: 1.6fr 1fr 0.8fr 1fr 1.3fr; }

/* Without their icons, the season's buttons share one line: with a job's on a small tablet, and with
   each other on a phone. */
@media (640px < width <= 780px), (max-width: 500px) {
  .actions > button :global(svg) { display: none; }
}

/* The rest goes from the widest screens to the narrowest. A sideways phone's is in sideways.css. */
@media (min-width: 1001px) {
  .advice span { align-self: center; }
}

@media (max-width: 1240px) {
  .marking :is(.advice, .actions) { grid-column: 1 / -1; }
}

@media (max-width: 1000px) {
  .advice { font-size: 0.9rem; }
  .advice, .actions { grid-column: 1 / -1; }
  .gauges { grid-template-columns: 1.1fr 0.7fr 1.1fr minmax(8.5rem, 1fr) 1.4fr; column-gap: 1rem; }
  .report { grid-template-columns: repeat(3, 1fr); }
}

@media (max-width: 640px) {
  .panel { grid-template-columns: minmax(0, 1fr); padding-inline: 1rem; }
  .actions { order: 1; justify-content: space-between; }
  .gauges { grid-template-columns: 0.8fr 0.6fr 1.4fr; }
  .report { grid-template-columns: 1fr 1.3fr; }

  /* The road's figures are the longest. They get the wide third column, or at a report a whole line. */
  .gauges:not(.report) :global(#shelter) { grid-column: span 2; }
  .report :global(#road) { grid-column: 1 / -1; }

  /* Marking needs the room for the map, the pad and the preview. */
  .marking .advice { min-height: 3.75em; }
  .marking footer { display: none; }

  @media (max-height: 740px) {
    .marking .gauges { display: none; }
  }

  /* A short phone has no room for all the figures, so they go after the buttons. */
  @media (max-height: 700px) {
    .actions { order: 0; }
  }
}

@media (max-width: 500px) {
  .actions { column-gap: 0.25rem; }
  .actions > button { flex: auto; padding-inline: 0.4rem; font-size: 0.9rem; }
}

@media (max-width: 350px) {
  .panel { padding-inline: 0.5rem; }
  .actions > button { padding-inline: 0.25rem; }
}
