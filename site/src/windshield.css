/* The canvas fills the screen, so it has to allow a pinch, or she couldn't undo a zoom. */
canvas {
  position: absolute;
  inset: 0;
  width: 100%;
  height: 100%;
  touch-action: pinch-zoom;
  outline: none;
  user-select: none;
  -webkit-tap-highlight-color: transparent;
}

/* This shows nothing. The keys scroll to it. */
#marking-band { position: absolute; inset-inline: 0; pointer-events: none }

.painting { cursor: crosshair }
.gripping { cursor: ns-resize }

/* A window that's shorter than the stage has to be scrolled, so there a finger can only tap. */
@media (height < 540px) {
  canvas { touch-action: pan-y pinch-zoom }
}
