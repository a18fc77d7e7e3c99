.tray {
  position: relative;
  display: flex;
  align-items: center;
  justify-content: center;
  gap: 1.25rem;
}

.hand { display: flex; justify-content: center; gap: .6rem; min-width: 0; }

.tile {
  position: relative;
  display: grid;
  flex: 0 1 6.2rem;
  grid-template-columns: minmax(0, 1fr);
  justify-items: center;
  gap: .1rem;
  width: 6.2rem;
  min-width: 0;
  padding: .6rem .2rem .4rem;
  border: 2px solid var(--rule);
  border-radius: 14px;
  background: var(--washi);
  box-shadow: var(--lift);
  color: var(--sumi);
  font-size: clamp(.62rem, 1.05vw, .85rem);
  font-weight: 600;
  transition: translate .15s, border-color .15s;
}

.tile .portrait { width: min(4.2rem, 100%); height: auto; }
.tile:hover { translate: 0 -3px; }
.tile[aria-pressed="true"] { translate: 0 -8px; border-color: var(--primary); background: #fff3d6; }

.tile .count {
  position: absolute;
  top: -.6rem;
  right: -.45rem;
  padding: .05rem .45rem;
  border-radius: 1rem;
  background: var(--sumi);
  color: var(--washi);
}

.tile.guest { border-style: dashed; }

.sought {
  position: absolute;
  top: -.6rem;
  right: -.6rem;
  width: 46%;
  padding: 5%;
  border-radius: 50% 50% 50% 15%;
  background: #fff;
  box-shadow: 0 0 0 1px #8b7562;
}

.tile .sought .portrait { display: block; width: 100%; }

.prompt {
  position: absolute;
  bottom: calc(100% + .1rem);
  margin: 0;
  padding: .25rem .9rem;
  border-radius: 1rem;
  background: var(--sumi);
  color: var(--washi);
  font-size: .85rem;
  pointer-events: none;
}

@media (pointer: coarse) { .for-mouse { display: none; } }
@media not (pointer: coarse) { .for-touch { display: none; } }

/* Narrow: a hand of five tiles or more wraps. */
@media (max-width: 600px), (max-width: 860px) and (height > 500px) {
  .tray { flex-wrap: wrap; gap: .5rem; min-height: 6rem; margin-top: .7rem; }
  .hand { gap: .3rem; }
  .hand:has(> :nth-child(5)) { flex-wrap: wrap; row-gap: .7rem; }
  .tile { width: 4.6rem; flex-basis: 4.6rem; padding: .3rem 0; font-size: .68rem; }
  .tile .portrait { width: min(3rem, 100%); }
  .prompt { position: static; order: 1; font-size: .78rem; }
}

/* Sideways: the tiles, the guest and Undo wrap together. */
@media (width > 600px) and (max-height: 500px) {
  .tray { flex-wrap: wrap; gap: .4rem .3rem; padding-top: .3rem; }
  .hand { display: contents; }
  .tile { width: 4.2rem; flex-basis: 4.2rem; padding: .15rem 0; font-size: .68rem; }
  .tile .portrait { width: 2.1rem; }
  .tile[aria-pressed="true"] { translate: 0 -3px; }
  .prompt { position: static; order: 1; padding: .15rem .6rem; font-size: .7rem; }
}
