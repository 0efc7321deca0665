canvas {
  display: block;
  width: 100%;
  height: auto;
  border-radius: 22px;
  background: linear-gradient(#2b1d5c, #553283 55%, #8a4b8f);
  touch-action: none;
  user-select: none;
  -webkit-tap-highlight-color: transparent;
}

.over-skin { cursor: pointer }

@media (max-width: 640px) {
  canvas { width: 122%; max-width: none; margin-left: -2%; border-radius: 0 }
}
