/* The page's frame, which says where each part goes.

   Every sheet styles a wide screen first, and ends with what differs on these:
   - Narrow is a phone or a tablet that's upright. Upright phone is the smaller of those.
   - Sideways is a phone on its side. No screen is both narrow and sideways.
   - Small is either of them.

   No two of those blocks set the same thing on one screen, so it never matters which one wins. CSS
   can't name a media query, so if you change one, change it in each sheet. */

.page {
  isolation: isolate;
  display: grid;
  grid-template: auto minmax(0, 1fr) / minmax(0, 1fr);
  height: 100dvh;
  min-height: 36rem;
  overflow: clip;
  color: var(--sumi);
}

.game {
  display: grid;
  height: 100%;
  grid-template: "stage journal" minmax(0, 1fr) "tray journal" minmax(8.5rem, auto) / minmax(0, 1fr) 22rem;
  gap: 0 1.25rem;
  padding: 0 1.5rem 1rem;
}

.journal { grid-area: journal; }
.stage { grid-area: stage; }
.tray { grid-area: tray; }

/* Small. */
@media (max-width: 860px), (max-height: 500px) {
  .toasts { --toasts-inset: .5rem .5rem auto auto; }
}

/* Narrow: the page is one column that scrolls, with a tale above the map and other notes under the tray. */
@media (max-width: 600px), (max-width: 860px) and (height > 500px) {
  .page { height: auto; min-height: 100dvh; }
  .game { display: flex; flex-direction: column; gap: .6rem; padding: 0 .75rem 1rem; }
  .stage { order: 1; margin-inline: -.6rem; }
  .tray { order: 1; }
  .journal > * { z-index: 1; }
  .journal > :not(.tale) { order: 2; }
}

/* Sideways: the map takes the whole height, and the tray goes under the notes. */
@media (width > 600px) and (max-height: 500px) {
  .page { min-height: 0; }

  .game {
    grid-template: "stage journal" minmax(0, 1fr) "stage tray" auto / minmax(0, 1fr) min(22rem, 46%);
    gap: .6rem .75rem;
    padding: 0 .75rem .4rem;
  }
}
