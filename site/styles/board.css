.board {
  display: block;
  width: 100%;
  height: 100%;
  overflow: visible;
  pointer-events: none;
  user-select: none;
}

.plot {
  fill: transparent;
  stroke: none;
  outline: none;
  pointer-events: fill;
  touch-action: manipulation;
  -webkit-tap-highlight-color: transparent;
}

.plot.open { cursor: pointer; }

.board text { font-weight: 800; text-anchor: middle; }
.board .plot-name { fill: #43502f; stroke: #dfebc0; stroke-width: 3; paint-order: stroke; opacity: .8; font-size: 13px; font-weight: 600; }
.smoke, .ring { opacity: 0; }
.smoke circle { fill: #fffdf6; stroke: none; }
.ring { fill: none; stroke: #fff; stroke-width: 7; }
.gain { fill: #b8402a; stroke: var(--washi); stroke-width: 6; paint-order: stroke; font-size: 22px; }
.order circle { fill: var(--sumi); stroke: var(--washi); }
.order text { fill: var(--washi); font-size: 14px; }
.order.pale circle { fill: var(--washi); stroke: var(--faded); }
.order.pale text { fill: var(--faded); }
.cursor { fill: #ffffff4d; stroke: #fff; stroke-width: 4; }

.bubble { transform-origin: -18px 18px; transition: scale .15s; }
.balloon { fill: #fff; stroke: #8b7562; stroke-width: 1.4; }
.bubble.vote { scale: 1.2; }
.vote .balloon { fill: #fff3c4; stroke: #d98a0b; stroke-width: 2.4; }

.outgoing { opacity: 0; }
.ghost-piece { opacity: .78; }
/* When it's enlarged, it grows away from the bubbles above it and to its left. */
.promise { transform-origin: -15.5px 0; }
.promise rect { fill: #2f6b45; stroke: var(--washi); }
.promise.loss rect { fill: #a32f2f; }
.promise text { fill: #fff; }
.plot:focus-visible { stroke: var(--primary); stroke-width: 8; }
.outlook rect { fill: #a32f2f; stroke: var(--washi); }
.outlook:is(.pleased, .gives_gift) rect { fill: #2f6b45; }
.outlook text { fill: #fff; }

/* Small: the map shrinks, so its marks grow. */
@media (max-width: 860px), (max-height: 500px) {
  .bubble { scale: 1.2; }
  .board .plot-name { font-size: 18px; }
  .promise, .outlook { scale: 1.6; }
}

/* Narrow: the map leaves room for the tray under it. */
@media (max-width: 600px), (max-width: 860px) and (height > 500px) {
  .board { max-height: 62dvh; }
}
