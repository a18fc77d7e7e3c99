// Carrying a festival's village over to free build.
part of game

// Every building and tanuki is as it was at dusk, and it's a new day with every tile, no guest and
// nothing in the journal.
pub spec fn is_morning_after(festival: Game, free_build: Game) -> Bool {
  only_guest_has_gone(festival.village.land, free_build.village.land)
    and free_build.supply is :endless
    and not free_build.is_night
    and free_build.turns.is_empty()
    and free_build.nights.is_empty()
    and free_build.guests.is_empty()
    and every tile: Tile { free_build.hand.has(tile) == (tile is not :guest(_)) }
}

// Free build in this game's village, on the morning after. It isn't a turn, so no tanuki changes.
pub fn Game.carried_over(self) -> Game {
  claim is_morning_after(self, result)

  var village = copy @village
  village.see_guest_off()
  Game(village.land, :endless)
}
