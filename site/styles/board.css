.board {
  display: block;
  width: 100%;
  height: 100%;
  overflow: visible;
  pointer-events: none;
  user-select: none;
}

.plot {
  fill: transparent;
  stroke: none;
  outline: none;
  pointer-events: fill;
  touch-action: manipulation;
  -webkit-tap-highlight-color: transparent;
}

.plot.open { cursor: pointer; }
