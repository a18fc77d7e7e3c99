.note.banner { display: flex; flex-wrap: wrap; align-items: center; justify-content: center; gap: .6rem 1rem; }
.banner > div { flex: 1 1 auto; }
.banner > .onward { display: flex; flex: none; gap: .5rem; outline: none; }
.banner p { max-width: 26rem; }
.banner .news { font-weight: 600; }

/* Upright phone: a tale's title and goal take some of the room, so its banner is smaller. */
@media (max-width: 600px) and (orientation: portrait) {
  .game:has(.tale) .banner { flex-wrap: nowrap; gap: .6rem; padding: .6rem .8rem; font-size: .82rem; }
  .game:has(.tale) .banner h2 { font-size: 1.1rem; }
}

/* Sideways: the buttons stay beside the words. */
@media (width > 600px) and (max-height: 500px) {
  .note.banner { flex-wrap: nowrap; }
  .banner button { flex: none; }
  .banner > .onward { flex-direction: column; }
}
