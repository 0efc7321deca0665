canvas {
  display: block;
  width: 100%;
  height: auto;
  border-radius: 22px;
  background: linear-gradient(#2b1d5c, #553283 55%, #8a4b8f);
  touch-action: var(--patch-gestures);
  user-select: none;
  -webkit-tap-highlight-color: transparent;
}

.over-skin { cursor: pointer }

/* This covers all of the picture but the skin, so that a finger can scroll the page from there.
   Its hole is the part that a map shows. */
.surround {
  --left: calc(100% * 186 / 1100);
  --right: calc(100% * 874 / 1100);
  --top: calc(100% * 302 / 660);
  --bottom: calc(100% * 610 / 660);
  position: absolute;
  bottom: 0;
  left: 0;
  width: 100%;
  aspect-ratio: 1100 / 660;
  clip-path: polygon(
    evenodd, 0 0, 100% 0, 100% 100%, 0 100%, 0 0,
    var(--left) var(--top), var(--right) var(--top), var(--right) var(--bottom),
    var(--left) var(--bottom), var(--left) var(--top)
  );
  touch-action: manipulation;
  -webkit-tap-highlight-color: transparent;
}

@media (max-width: 640px) {
  canvas, .surround { width: 122%; max-width: none; margin-left: -2%; border-radius: 0 }
}
