.page {
  isolation: isolate;
  display: grid;
  grid-template: auto minmax(0, 1fr) / minmax(0, 1fr);
  height: 100dvh;
  min-height: 36rem;
  overflow: clip;
  color: var(--sumi);
}

.masthead {
  display: flex;
  flex-wrap: wrap;
  align-items: center;
  gap: .5rem 1.5rem;
  padding: .8rem 1.5rem;
}

.masthead h1 { margin: 0; font-size: 1.7rem; transition: color 1.2s; }

.game {
  display: grid;
  height: 100%;
  grid-template: "stage journal" minmax(0, 1fr) "tray journal" minmax(8.5rem, auto) / minmax(0, 1fr) 22rem;
  gap: 0 1.25rem;
  padding: 0 1.5rem 1rem;
}

.stage { grid-area: stage; }
.tray { grid-area: tray; }

.masthead [role="tablist"] { gap: .15rem; padding: .2rem; border: 0; border-radius: 2rem; background: var(--washi); box-shadow: var(--lift); }
.masthead [role="tab"] { margin: 0; padding: .3rem 1rem; border: 0; border-radius: 2rem; box-shadow: none; color: var(--sumi); font-weight: 600; }
.masthead [role="tab"][aria-selected="true"] { background: var(--sumi); color: var(--washi); }

.tools { display: flex; gap: .4rem; margin-left: auto; }
.round { flex: none; border: 0; border-radius: 2rem; background: var(--washi); box-shadow: var(--lift); color: var(--sumi); }

/* On a phone, either way up, the controls shrink and the map's small marks grow. */
@media (max-width: 860px), (max-height: 500px) {
  .masthead { justify-content: space-between; gap: .4rem; padding: .6rem .75rem; }
  .masthead h1 { font-size: 1.25rem; }

  .tools { gap: .25rem; }
  .tools .round { width: 2.2rem; min-height: 2.2rem; padding: 0; }
  .tools span { display: none; }
  .toasts { --toasts-inset: .5rem .5rem auto auto; }

  .page .tray { flex-wrap: wrap; gap: .5rem; }
  .page .bubble { scale: 1.2; }
  .page .board .plot-name { font-size: 18px; }
  .page :is(.promise, .outlook) { scale: 1.6; }
  .page .hand { gap: .3rem; }
  .page .hand:has(> :nth-child(5)) { flex-wrap: wrap; row-gap: .7rem; }
  .page .tile { width: 4.6rem; flex-basis: 4.6rem; padding: .3rem 0; font-size: .68rem; }
  .page .tile .portrait { width: min(3rem, 100%); }
  .page .prompt { position: static; order: 1; font-size: .78rem; }
}

/* On a narrow screen the notes go around the map, and the page scrolls. */
@media (max-width: 600px), (max-width: 860px) and (height > 500px) {
  .page { height: auto; min-height: 100dvh; }
  .masthead [role="tablist"] { order: 1; flex: 1 0 100%; }
  .masthead [role="tab"] { flex: 1; justify-content: center; }

  .game { display: flex; flex-direction: column; gap: .6rem; padding: 0 .75rem 1rem; }
  .page .journal { display: contents; }
  .journal > * { z-index: 1; order: 2; }
  .journal > .tale { order: 0; }
  .stage { order: 1; margin-inline: -.6rem; }
  .page .board { max-height: 62dvh; }
  .page .tray { order: 1; min-height: 6rem; margin-top: .7rem; }
}

/* An upright phone has room above the map for a tale's title and goal, and the rest goes under the hand. */
@media (max-width: 600px) and (orientation: portrait) {
  .page .tale { display: contents; }
  .page .tale > .note { display: grid; z-index: 1; }
  .page .aim { grid-template-columns: 1fr auto; align-items: baseline; gap: .3rem; padding: .45rem .7rem .7rem; }
  .page .aim h2 { grid-row: 1; margin: 0; }
  .page .aim .eyebrow { grid-area: 1 / 2; }
  .page .aim .goal { grid-column: 1 / -1; padding-block: .3rem; }
  .page .lore { order: 2; }

  .game:has(.tale) .banner { flex-wrap: nowrap; gap: .6rem; padding: .6rem .8rem; font-size: .82rem; }
  .game:has(.tale) .banner h2 { font-size: 1.1rem; }
}

/* On a phone that's on its side the map takes the whole height, and the hand goes under the notes. */
@media (width > 600px) and (max-height: 500px) {
  .page { min-height: 0; }
  .masthead { gap: .4rem .75rem; padding-block: .3rem; }

  .game {
    grid-template: "stage journal" minmax(0, 1fr) "stage tray" auto / minmax(0, 1fr) min(22rem, 46%);
    gap: .6rem .75rem;
    padding: 0 .75rem .4rem;
  }

  .page .journal { margin: 0; padding: 0; border-radius: 14px; }
  .page .note { padding: .6rem .8rem; font-size: .82rem; }
  .page .tray { gap: .4rem .3rem; padding-top: .3rem; }
  .page .note h2 { font-size: 1.1rem; }
  /* The festival's figures come before its explanation, so that the night's banner doesn't hide them. */
  .story:has(.moons) > h2 + p { order: 1; }
  .page .note.banner { flex-wrap: nowrap; }
  .page .banner button { flex: none; }
  .page .onward { flex-direction: column; }
  .page .hand { display: contents; }
  .page .tile { width: 4.2rem; flex-basis: 4.2rem; padding: .15rem 0; }
  .page .tile[aria-pressed="true"] { translate: 0 -3px; }
  .page .tile .portrait { width: 2.1rem; }
  .page .prompt { padding: .15rem .6rem; font-size: .7rem; }
}
