canvas {
  display: block;
  height: auto;
  border-radius: 22px;
  background: linear-gradient(#2b1d5c, #553283 55%, #8a4b8f);
  touch-action: var(--patch-gestures);
  user-select: none;
  -webkit-tap-highlight-color: transparent;
}

.over-skin { cursor: pointer }

/* Its hole is the skin, whose four edges come from stage.stet. */
.surround {
  clip-path: polygon(
    evenodd, 0 0, 100% 0, 100% 100%, 0 100%, 0 0,
    var(--left) var(--top), var(--right) var(--top), var(--right) var(--bottom),
    var(--left) var(--bottom), var(--left) var(--top)
  );
  touch-action: manipulation;
  -webkit-tap-highlight-color: transparent;
}

@media (max-width: 640px) {
  canvas { border-radius: 0 }
}
