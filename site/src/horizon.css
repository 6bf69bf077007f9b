.horizon { position: absolute; top: 0; width: 100%; height: 16.7%; }
