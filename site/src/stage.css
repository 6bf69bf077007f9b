.stage {
  position: relative;
  overflow: hidden;
  container-type: size;
  background:
    radial-gradient(circle at 4% 22%, #fff6dc, #fff0cc00 34%),
    linear-gradient(#a5c3cf, #ead9bd 16%, #f5cfa0 32%);
}

/* The scene would cover an outline of the stage's own. */
.stage:focus-visible { outline: none; }

.stage:focus-visible::before {
  content: "";
  position: absolute;
  z-index: 1;
  inset: 0;
  border: 2px solid var(--gold);
  pointer-events: none;
}

/* The scene fills the stage's width. In a low window it's flattened, up to a point. */
.scene {
  --width: min(100cqw, 290cqh);
  position: absolute;
  bottom: 0;
  left: calc(50cqw - var(--width) / 2);
  width: var(--width);
  height: min(var(--width) / 2.2, 97cqh);
}

/* On a narrow screen, a calm is seen from close up, around the crawler. */
@container (max-width: 800px) and (max-aspect-ratio: 3 / 2) {
  .scene { transition: left 0.6s, width 0.6s, height 0.6s; }

  .close {
    --width: max(100cqw, 205cqh);
    left: clamp(100cqw - var(--width), 50cqw - var(--focus) * var(--width), 0px);
  }
}

.scene canvas { position: absolute; inset: 0; width: 100%; height: 100%; }
#action { touch-action: none; cursor: crosshair; }

/* A storm's haze lies over the sky as well as the ground. */
.stage::after {
  content: "";
  position: absolute;
  inset: 0;
  background: linear-gradient(#a8672fee, #c9874588 22%, #d99a5530 45%);
  opacity: 0;
  transition: opacity 1.2s;
  pointer-events: none;
}

.storming::after { opacity: 1; }

h2 {
  position: absolute;
  inset: 3.6rem 0 auto;
  margin: 0;
  font-size: clamp(1.4rem, 3vw, 2.4rem);
  font-family: var(--font-heading);
  font-style: italic;
  font-weight: 500;
  text-align: center;
  color: var(--night);
  text-shadow: 0 0 0.6em #fff0cc;
  pointer-events: none;
}

@container (min-aspect-ratio: 2.05) and (min-width: 1100px) {
  h2 { top: 0.7rem; font-size: 1.7rem; }
}

/* While marking, any post may be wanted, so the pad stands beside the map, or else above it. */
@media (pointer: coarse) {
  .marking .scene { --width: min(100cqw - 9.2rem, 290cqh); left: 0; }

  @container (max-aspect-ratio: 5 / 4) {
    .marking .scene { --width: 100cqw; }
    .marking :global(.pad) { bottom: calc(100cqw / 2.2 * 0.86); }
  }

  @container (max-aspect-ratio: 5 / 4) and (max-height: 23rem) {
    .marking :global(.pad) { grid-template: var(--low-pad); }
  }
}
