.stage {
  position: relative;
  overflow: hidden;
  container-type: size;
  background:
    radial-gradient(circle at 4% 22%, #fff6dc, #fff0cc00 34%),
    linear-gradient(#a5c3cf, #ead9bd 16%, #f5cfa0 32%);
}

/* The scene is as large as fits, though a little of its sky may be cut off. */
.scene {
  --width: min(100cqw, 228cqh);
  position: absolute;
  bottom: 0;
  left: calc(50cqw - var(--width) / 2);
  width: var(--width);
  aspect-ratio: 1320 / 600;
}

.scene canvas { position: absolute; inset: 0; width: 100%; height: 100%; }
.horizon { position: absolute; top: 0; width: 100%; }
