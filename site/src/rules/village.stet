// A village, which only ever changes by being given a new tile.
import ./grid { Spot }
import ./land { Land, Tile }
import ./ripple { Change }

pub data NoRoom {}

pub type Village { pub readonly land: Land }

pub fn Village.new(take land: Land) -> Village { Village { land } }

// Takes one turn, and returns the changes that it set off.
pub fn Village.place(edit self, tile: Tile, spot: Spot) -> List<Change> {
  if not @land[spot].accepts(tile) { fail NoRoom {} }
  @land[spot].piece = tile.piece()
  ripple.spread(edit @land, spot)
}

pub fn Village.spots_for(self, tile: Tile) -> List<Spot> {
  grid.all_spots.filter(spot => @land[spot].accepts(tile))
}
