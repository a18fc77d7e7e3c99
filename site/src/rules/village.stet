// A village, which only ever changes by being given a new tile, or by seeing its guest off.
import ./grid { Spot }
import ./land { Land, Piece, Plot, Tile, suits }
import ./ripple { Change }

pub data NoRoom {}

pub type Village { pub readonly land: Land }
  // Ordinary buildings never transform, whatever methods are added here later.
  claim every method {
    every spot: Spot {
      if old @land[spot].piece is some(:building(_)) { @land[spot] == old @land[spot] }
    }
  }

pub fn Village.new(take land: Land) -> Village { Village { land } }

fn with_tile(take land: Land, tile: Tile, spot: Spot) -> Land {
  land[spot].piece = tile.piece()
  land
}

// The land just as the tile has been put down. This is what with_tile is judged by, so it mustn't
// call that, or Tile.piece.
pub spec fn just_placed(before: Land, tile: Tile, spot: Spot) -> Land {
  piece = match tile {
    :building(form) => Piece.building(form)
    :tanuki => Piece.tanuki([])
    :guest(guest) => Piece.guest(guest)
  }

  grid.all_spots.map(other => if other == spot {
    Plot { ground: before[other].ground, piece }
  } else {
    before[other]
  })
}

// All the rules of a turn: this tile went on this spot, and just these changes followed.
pub spec fn is_turn(before: Land, tile: Tile, spot: Spot, changes: [Change], after: Land) -> Bool {
  placed = just_placed(before, tile, spot)
  (every other: Spot { ripple.only_shifted(placed[other], after[other]) })
    and ripple.all_listened(spot, placed, after)
    and ripple.accounts_for(changes, placed, after)
    and ripple.is_once_each_nearest_first(changes, spot)
}

// Takes one turn, and returns the changes that it set off.
pub fn Village.place(edit self, tile: Tile, spot: Spot) -> List<Change> {
  claim succeeds == (old @land[spot].piece is none and suits(tile, old @land[spot].ground))
  claim if fails { identical(self, old self) }
  claim if succeeds { is_turn(old @land, tile, spot, result, @land) }

  // You never get another tile than the one that you chose, and no other plot is filled or emptied.
  claim if succeeds {
    match tile {
      :building(form) => @land[spot].piece == Piece.building(form)
      :tanuki => @land[spot].piece is some(:tanuki(_))
      :guest(guest) => @land[spot].piece == Piece.guest(guest)
    }
  }

  claim every other: Spot {
    other == spot or (@land[other].piece is none) == (old @land[other].piece is none)
  }

  if not @land[spot].accepts(tile) { fail NoRoom {} }
  @land = with_tile(@land, tile, spot)
  prove @land == just_placed(old @land, tile, spot)
  ripple.spread(edit @land, spot)
}

// A guest's plot is empty again, and every other plot is just as it was.
pub spec fn only_guest_has_gone(before: Land, after: Land) -> Bool {
  every spot: Spot {
    if before[spot].piece is some(:guest(_)) {
      after[spot].piece is none and after[spot].ground == before[spot].ground
    } else {
      after[spot] == before[spot]
    }
  }
}

// This isn't a turn, so no tanuki changes.
pub fn Village.see_guest_off(edit self) {
  claim only_guest_has_gone(old @land, @land)

  @land = @land.map(plot => if plot.has_guest() { Plot { ground: plot.ground } } else { plot })
}

pub fn Village.spots_for(self, tile: Tile) -> List<Spot> {
  claim every spot: Spot {
    result.has(spot) == (@land[spot].piece is none and suits(tile, @land[spot].ground))
  }

  grid.all_spots.filter(spot => @land[spot].accepts(tile))
}
