/* A tale has two parts: .aim is its title and goal, and .lore is its story, its hint and the tales' numbers. */

.goal { display: flex; align-items: baseline; justify-content: space-between; gap: .6rem; padding: .5rem .7rem; border-radius: 8px; background: #fdeec4; }
.goal small { white-space: nowrap; }
.story details { padding: 0; border: 0; }
.story summary { padding: 0; color: var(--faded); }

.chapters { display: flex; justify-content: space-between; padding-top: .6rem; border-top: 1px solid var(--rule); }
.chapters button { width: 2rem; height: 2rem; border-radius: 50%; background: #f1e5cd; font-weight: 700; text-align: center; }
.chapters .won { background: #2f6b45; color: #fff; }
.chapters [aria-current="true"] { box-shadow: 0 0 0 2px var(--washi), 0 0 0 4px var(--primary); }

/* Anything but an upright phone: the parts run together in one note, with the story before the goal. */
@media (width > 600px), (orientation: landscape) {
  .aim, .lore { display: contents; }
  .tale :is(.goal, details, .chapters) { order: 1; }
}

/* Upright phone: each part is a note, since only the aim fits above the map. The lore goes under the tray. */
@media (max-width: 600px) and (orientation: portrait) {
  .tale { display: contents; }
  .aim { z-index: 1; grid-template-columns: 1fr auto; align-items: baseline; gap: .3rem; padding: .45rem .7rem .7rem; }
  .aim h2 { grid-row: 1; margin: 0; }
  .aim .eyebrow { grid-area: 1 / 2; }
  .aim .goal { grid-column: 1 / -1; padding-block: .3rem; }
  .lore { z-index: 1; order: 2; }
}
