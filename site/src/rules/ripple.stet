// The ripple that follows a new tile: each tanuki listens to its neighbors once, nearest first.
import ./forms { Shape, most_requested }
import ./grid { Spot, distance }
import ./land { Land, Piece }
import ./needs { votes }

pub data Change { spot: Spot, from: Shape, to: Shape }

// Of two tanuki that are equally near the new tile, the first in reading order goes first.
pub spec fn goes_before(origin: Spot, first: Spot, second: Spot) -> Bool {
  distance(origin, first) < distance(origin, second)
    or (distance(origin, first) == distance(origin, second) and first < second)
}

fn nearest_first(origin: Spot) -> List<Spot> {
  claim every spot: Spot { result.has(spot) }
  claim every later in 0..result.size {
    every earlier in 0..later { goes_before(origin, result[earlier], result[later]) }
  }

  grid.all_spots.sorted_by(spot => (distance(origin, spot), spot))
}

// The shape that the tanuki here would take, if it listened now.
pub fn wanted_shape(land: Land, spot: Spot) -> Shape { most_requested(votes(land, spot)) }

// Returns the changes in the order that they happen.
pub fn spread(edit land: Land, origin: Spot) -> List<Change> {
  var changes = List<Change>()
  for spot in nearest_first(origin) {
    some(:tanuki(from)) = copy land[spot].piece else continue
    to = wanted_shape(land, spot)
    if to == from { continue }
    land[spot].piece = Piece.tanuki(to)
    changes.push(Change { spot, from, to })
  }

  changes
}
