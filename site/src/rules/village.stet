// A village, which only ever changes by being given a new tile.
import ./grid { Spot }
import ./land { Land, Tile, suits }
import ./ripple { Change }

pub data NoRoom {}

pub type Village { pub readonly land: Land }
  // Ordinary buildings never transform, whatever methods are added here later.
  claim every method {
    every spot: Spot {
      if old @land[spot].piece is some(:building(_)) { @land[spot] == old @land[spot] }
    }
  }

pub fn Village.new(take land: Land) -> Village { Village { land } }

fn with_tile(take land: Land, tile: Tile, spot: Spot) -> Land {
  land[spot].piece = tile.piece()
  land
}

// Takes one turn, and returns the changes that it set off.
pub fn Village.place(edit self, tile: Tile, spot: Spot) -> List<Change> {
  spec placed = with_tile(old @land, tile, spot)
  claim succeeds == (old @land[spot].piece is none and suits(tile, old @land[spot].ground))
  claim if fails { identical(self, old self) }
  claim if succeeds {
    (every other: Spot { ripple.only_shifted(placed[other], @land[other]) })
      and ripple.all_listened(spot, placed, @land)
      and ripple.accounts_for(result, placed, @land)
      and ripple.is_once_each_nearest_first(result, spot)
  }

  if not @land[spot].accepts(tile) { fail NoRoom {} }
  @land = with_tile(@land, tile, spot)
  ripple.spread(edit @land, spot)
}

pub fn Village.spots_for(self, tile: Tile) -> List<Spot> {
  grid.all_spots.filter(spot => @land[spot].accepts(tile))
}
