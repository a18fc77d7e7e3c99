// A save is a list of moves, so it only means the same village while the maps and the rules stay
// the same. The files in saves/ are as the released game wrote and played them. If a test here
// fails, players' villages have changed too, so don't just write those files again.
import codec
import json
import sha256
import ./game { Game }
import ./guests { Visit }
import ./land { Tile }
import ./pictures { picture_of }
import ./play { Play, Setup }
import ./progress { Progress }
import ./tales { Tale }

// This has a full valley in free build, and on its shelf a tale and a festival, both finished.
pub const three_games: Str = embed "saves/three-games.json"

const tale_starts: Str = embed "saves/tale-starts.txt"

// That festival's village in free build, with a lantern at E2 and a house at D4 built on since.
pub const carried_village: Str = embed "saves/carried-village.json"

fn load(text: Str) -> Progress {
  json.try_decode<Progress>(text) else panic("it can't be read")
}

fn tiles_told(tiles: [Tile]) -> Text {
  tiles.map(tile => if tile is :building(form) { form.name } else { "tanuki" }).join(" ")
}

fn start_told(game: Game) -> Text {
  supply = match game.supply {
    :carts(carts) => carts.map(cart => tiles_told(cart)).join("\n")
    :endless => "every tile"
  }

  "{picture_of(game.village.land)}\n{supply}\n"
}

// A game skips any move that it doesn't allow, so this checks that none was lost that way.
fn replay(play: Play) -> Game {
  var game = play.setup.start()
  for move in play.moves { expect game.play(move) }
  expect game == play.game()
  game
}

test "a saved tale is replayed as it was won" {
  play = load(three_games).shelf[0]
  game = replay(play)
  expect play.setup == :tale(:uproar) and Tale.uproar.is_won(game)
  expect picture_of(game.village.land) == """
    -     -     ^     b     S     ~     .     -
       -     t     .     hl    h~    b     ^     -
    -     .     t     .     k     ~     .     ^
       -     ^     .     b     ~     t     .     -
    -     -     .     l     .     ~     ^     -
    """
}

test "a saved festival is replayed with the village that it had, and its applause counted again" {
  game = replay(load(three_games).shelf[1])
  expect game.is_over() and game.nights == [9, 23, 47, 71, 116]
  expect game.applause() == 75 and game.score() == 341
  expect game.visits == List.filled(5, Visit.passed_by)
  expect game.turns.map(turn => turn.changes.size)
    == [0, 0, 0, 1, 1, 0, 1, 1, 2, 0, 3, 0, 1, 0, 2, 1, 1, 2, 4, 8, 4, 2, 1, 0, 2]
  expect picture_of(game.village.land) == """
       -     W     ~     .     H     H     -     -
    -     H     s     ~     .     k     ^     -
       h     k     w     B     S     w     k     -
    S     l     h     .     l~    H     H     .
       ^     S     .     ~     hk    b     s     -
    -     ^     H     ~     K     w     L     -
       -     ^     .     b~    ^     .     -     -
    """
}

test "a festival that was saved before there were guests can seat those that remain" {
  var play = copy load(three_games).shelf[1]
  play.moves.truncate(14)
  game = replay(play)
  guest = game.waiting else panic("day 3 has a guest")
  expect game.visits == [:passed_by, :passed_by] and guest.seeks == :house_shrine
  expect play.make(:place(:guest(guest), 12)) is not none
}

test "a saved guest is seated again, and gives its gift again" {
  game = replay(
    load(
      `{"current":{"setup":{"festival":7},"moves":[{"place":["tanuki",43]},{"place":[{"guest":{"traveler":"pilgrim","seeks":"kettle_bridge"}},35]},{"place":["tanuki",44]},{"place":["tanuki",33]},{"place":[{"building":"lantern"},50]},{"place":[{"building":"bridge"},4]}]}}`
    ).current
  )
  expect game.visits == [:pleased] and game.score() == 49
}

test "a saved free build is replayed as it was left" {
  game = replay(load(three_games).current)
  expect game.nights == [12, 13, 90, 91, 101, 101, 101, 101, 133, 133] and not game.is_night
  expect game.turns.size == 39 and game.longest_ripple() == 14
  expect picture_of(game.village.land) == """
       -     K     b~    ^     hb    S     -     -
    -     hw    hwl   hbl~  H     hb    L     -
       K     W     K     hbl~  kb    b     ^     -
    ^     hw    l     b     hkl~  H     k     w
       k     H     S     K     w~    ws    l     -
    -     H     w     K     K     h~    s     -
       -     ^     h     l     b~    ^     -     -
    """
}

test "a saved village that was carried over is replayed with what was built on it" {
  progress = load(carried_village)
  game = replay(progress.current)
  expect game.joy() == 137 and game.turns.size == 2 and game.nights.is_empty()
  expect json.encode(progress) == carried_village.trim()
}

test "a save keeps its honors, and is written back letter for letter" {
  progress = load(three_games)
  expect progress.tales_won == [:tea, :uproar] and progress.best_scores.get(12) == 366
  expect progress.album.size == 13
  expect json.encode(progress) == three_games.trim()
}

test "a save from before there was an album still loads" {
  progress = load(
    `{"current":{"setup":{"tale":"tea"},"moves":[{"place":["tanuki",27]}]},"shelf":[],"tales_won":["tea"],"best_scores":[]}`
  )
  expect Tale.tea.is_won(replay(progress.current)) and progress.album.is_empty()
}

test "every tale starts with the map and the tiles that its saves were made on" {
  expect Tale.all.map(tale => "{tale.name}\n{start_told(tale.start())}").join("\n") == tale_starts
}

test "the first 200 valleys have the maps and the carts that their saves were made on" {
  expect start_told(Setup.festival(1).start()).trim()
    == """
         -     .     ^     .     ~     .     -     -
      -     .     .     .     .     ~     .     -
         .     .     .     .     ~     .     ^     -
      .     .     .     .     .     ~     .     .
         .     .     S     .     ~     .     ^     -
      -     .     .     .     ~     .     H     -
         -     H     ^     .     ~     ^     -     -
      tanuki tanuki tanuki kettle house
      tanuki tanuki tanuki bridge house
      tanuki tanuki tanuki shrine lantern
      tanuki tanuki tanuki house house
      tanuki tanuki tanuki shrine well
      """.trim()

  starts = List.filled_by(200, i => {
    start_told(Setup.festival(i + 1).start()) + start_told(Setup.sandbox(i + 1).start())
  })

  expect codec.hex(sha256.sha256(starts.join("")))
    == "ced03062c1c07a35322f65922695dc2f42a85913973dc677f4b02c47fc46dfab"
}
