import ./game { Move }

const house = Tile.building(:house)
const shrine = Tile.building(:shrine)

// Each of these follows its tale's hint.
fn solution(tale: Tale) -> List<(Tile, Text)> {
  match tale {
    :tea => [(:tanuki, "D4")]
    :halves => [(:tanuki, "C4")]
    :vote => [(house, "C5")]
    :real_thing => [(:building(:kettle), "D5")]
    :relay => [(shrine, "B4")]
    :muddle => [(:tanuki, "D4"), (house, "C3"), (:building(:bridge), "E4")]
    :uproar => [(:tanuki, "E3"), (shrine, "E2")]
    :feast => [(:tanuki, "C3"), (:tanuki, "C5"), (:tanuki, "E5"), (:building(:well), "C4")]
  }
}

pub fn winning_moves(tale: Tale) -> List<Move> {
  solution(tale).map(((tile, name)) => {
    spot = grid.all_spots.first_where(spot => grid.name_of(spot) == name) else panic("no such plot")
    Move.place(tile, spot)
  })
}

test "every tale can be won, and none is won before nightfall" {
  for tale in Tale.all {
    var game = tale.start()
    expect not tale.puzzle().goal.is_met(game)
    for move in winning_moves(tale) { expect not tale.is_won(game) and game.play(move) }
    expect tale.is_won(game)
  }
}

test "no tale is won by putting each tile in the first place that it fits" {
  for tale in Tale.all {
    var game = tale.start()
    for tile in tale.puzzle().tiles {
      expect game.play(:place(tile, game.village.spots_for(tile)[0]))
    }

    expect game.is_over() and not tale.is_won(game)
  }
}

test "every tale's map includes the middle, and starts with each tanuki content" {
  for tale in Tale.all {
    var land: Land = tale.start().village.land
    expect land[grid.middle].ground != :sky
    expect ripple.spread(edit land, grid.middle).is_empty()
  }
}
