import ./game { Move }

const house = Tile.building(:house)
const shrine = Tile.building(:shrine)

// Each of these follows its tale's hint.
fn solution(tale: Tale) -> List<(Tile, Text)> {
  match tale {
    :tea => [(:tanuki, "D4")]
    :halves => [(:tanuki, "C4")]
    :vote => [(house, "C5")]
    :real_thing => [(:building(:kettle), "D5")]
    :relay => [(shrine, "B4")]
    :muddle => [(:tanuki, "D4"), (house, "C3"), (:building(:bridge), "E4")]
    :uproar => [(:tanuki, "E3"), (shrine, "E2")]
    :feast => [(:tanuki, "C3"), (:tanuki, "C5"), (:tanuki, "E5"), (:building(:well), "C4")]
  }
}

pub fn winning_moves(tale: Tale) -> List<Move> {
  solution(tale).map(((tile, name)) => {
    spot = grid.all_spots.first_where(spot => grid.name_of(spot) == name) else panic("no such plot")
    Move.place(tile, spot)
  })
}

test "every tale can be won, and none is won before nightfall" {
  for tale in Tale.all {
    var game = tale.start()
    expect not tale.puzzle().goal.is_met(game)
    for move in winning_moves(tale) { expect not tale.is_won(game) and game.play(move) }
    expect tale.is_won(game)
  }
}

test "no tale is won by putting each tile in the first place that it fits" {
  for tale in Tale.all {
    var game = tale.start()
    for tile in tale.puzzle().tiles {
      expect game.play(:place(tile, game.village.spots_for(tile)[0]))
    }

    expect game.is_over() and not tale.is_won(game)
  }
}

test "every tale's map includes the middle, and starts with each tanuki content" {
  for tale in Tale.all {
    var land: Land = tale.start().village.land
    expect land[grid.middle].ground != :sky
    expect ripple.spread(edit land, grid.middle).is_empty()
  }
}

test "a goal is met by its very number or shape, and not by a near miss" {
  // The shrine makes a house, a kettle and a well of the three, for 15 joy.
  var relay = Game(read_map(" . T T T"), :endless)
  expect relay.play(:place(shrine, 0))
  expect Goal.joy(15).is_met(relay) and not Goal.joy(16).is_met(relay)
  expect Goal.ripple(3).is_met(relay) and not Goal.ripple(4).is_met(relay)

  var tie = Game(read_map(" H . H ~"), :endless)
  expect tie.play(:place(:tanuki, 1))
  expect Goal.hybrid([:kettle, :bridge]).is_met(tie)
  expect not Goal.hybrid([:kettle, :well]).is_met(tie)
  expect not Goal.hybrid([:kettle, :well, :bridge]).is_met(tie)
}

test "a goal that's met with a tile still in hand isn't a win yet" {
  var game = Game(read_map(" . T T T ."), :carts([[shrine, house]]))
  expect game.play(:place(shrine, 0)) and Tale.relay.puzzle().goal.is_met(game)
  expect not Tale.relay.is_won(game)
  expect game.play(:place(house, 4)) and Tale.relay.is_won(game)
}
