#board {
  display: block;
  width: min(100%, 100svh);
  margin-inline: auto;
  overflow: visible;
  touch-action: pinch-zoom;
  user-select: none;
  -webkit-user-select: none;
  -webkit-tap-highlight-color: transparent;
}

#board.is-pointing { cursor: pointer }
#board:focus { outline: none }
#board:focus-visible { outline: 1px solid var(--mist); outline-offset: -0.75rem; border-radius: 2rem }
