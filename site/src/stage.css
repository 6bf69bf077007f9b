.stage {
  position: relative;
  overflow: hidden;
  container-type: size;
  background:
    radial-gradient(circle at 4% 22%, #fff6dc, #fff0cc00 34%),
    linear-gradient(#a5c3cf, #ead9bd 16%, #f5cfa0 32%);
}

/* The scene is as large as fits, though a little of its sky may be cut off. */
.scene {
  --width: min(100cqw, 228cqh);
  position: absolute;
  bottom: 0;
  left: calc(50cqw - var(--width) / 2);
  width: var(--width);
  aspect-ratio: 1320 / 600;
}

.scene canvas { position: absolute; inset: 0; width: 100%; height: 100%; }
#action { touch-action: none; cursor: crosshair; }
.horizon { position: absolute; top: 0; width: 100%; }

/* A storm's haze lies over the sky as well as the ground. */
.stage::after {
  content: "";
  position: absolute;
  inset: 0;
  background: linear-gradient(#a8672fee, #c9874588 22%, #d99a5530 45%);
  opacity: 0;
  transition: opacity 1.2s;
  pointer-events: none;
}

.storming::after { opacity: 1; }

h2 {
  position: absolute;
  inset: 3.2rem 0 auto;
  margin: 0;
  font-size: clamp(1.4rem, 3vw, 2.4rem);
  font-family: var(--font-heading);
  font-style: italic;
  font-weight: 500;
  text-align: center;
  color: var(--night);
  text-shadow: 0 0 0.6em #fff0cc;
  pointer-events: none;
}
