// The ripple that follows a new tile: each tanuki listens to its neighbors once, nearest first.
import ./forms { Form, Shape, is_in_order, is_most_requested, most_requested }
import ./grid { Spot, distance }
import ./land { Land, Piece, Plot }
import ./needs { votes }

pub data Change { spot: Spot, from: Shape, to: Shape }

// Of two tanuki that are equally near the new tile, the first in reading order goes first.
pub spec fn goes_before(origin: Spot, first: Spot, second: Spot) -> Bool {
  distance(origin, first) < distance(origin, second)
    or (distance(origin, first) == distance(origin, second) and first < second)
}

fn nearest_first(origin: Spot) -> List<Spot> {
  claim every spot: Spot { result.has(spot) }
  claim every later in 0..result.size {
    every earlier in 0..later { goes_before(origin, result[earlier], result[later]) }
  }

  order = grid.all_spots.sorted_by(spot => (distance(origin, spot), spot))
  prove grid.all_spots.all_distinct(spot => spot)
  proof permutation_distinct(order, grid.all_spots, spot => spot)
  order
}

// The shape that the tanuki here would take, if it listened now. If nobody asks for anything, it
// stays as it is. Dropping its disguise would make a pair of tanuki flicker on every turn.
pub fn wanted_shape(land: Land, spot: Spot) -> Shape {
  spec cast = votes(land, spot)
  claim if not cast.is_empty() {
    every form: Form { result.has(form) == is_most_requested(form, cast) }
  }

  // A tanuki that nobody asks keeps its shape, whatever that is.
  claim if cast.is_empty() and land[spot].piece is some(:tanuki(shape)) { result == shape }

  // However the votes came in, the same leaders make the same shape.
  claim if not cast.is_empty() { is_in_order(result) }

  // A tanuki never turns into a thing that nobody asked for.
  claim land[spot].piece == Piece.tanuki(result) or every form in result { cast.has(form) }

  requests = votes(land, spot)
  if requests.is_empty() and land[spot].piece is some(:tanuki(shape)) { return shape }
  most_requested(requests)
}

// The ground is the same, and so is the piece, unless it's a tanuki that's still a tanuki.
pub spec fn only_shifted(before: Plot, after: Plot) -> Bool {
  after.ground == before.ground
    and if before.has_tanuki() { after.has_tanuki() } else { after == before }
}

// The land as a tanuki finds it on its go: the nearer ones have changed, and the rest haven't yet.
pub spec fn found_by(spot: Spot, origin: Spot, before: Land, after: Land) -> Land {
  grid.all_spots.map(other => if goes_before(origin, other, spot) {
    after[other]
  } else {
    before[other]
  })
}

// Each tanuki has taken the shape that its neighbors requested when its go came.
pub spec fn all_listened(origin: Spot, before: Land, after: Land) -> Bool {
  every spot: Spot {
    if before[spot].has_tanuki() {
      after[spot].piece == Piece.tanuki(wanted_shape(found_by(spot, origin, before, after), spot))
    }
  }
}

// The list has every difference between the two lands, and nothing else.
pub spec fn accounts_for(changes: [Change], before: Land, after: Land) -> Bool {
  (every change in changes {
    change.from != change.to
      and before[change.spot].piece == Piece.tanuki(change.from)
      and after[change.spot].piece == Piece.tanuki(change.to)
  })
    and every spot: Spot {
      after[spot] == before[spot] or changes.any(change => change.spot == spot)
    }
}

// No tanuki changes twice, or before one that's nearer to the new tile, or that's as near and
// comes first in reading order.
pub spec fn is_once_each_nearest_first(changes: [Change], origin: Spot) -> Bool {
  every later in 0..changes.size {
    every earlier in 0..later {
      changes[earlier].spot != changes[later].spot
        and distance(origin, changes[earlier].spot) <= distance(origin, changes[later].spot)
        and goes_before(origin, changes[earlier].spot, changes[later].spot)
    }
  }
}

// Returns the changes in the order that they happen.
pub fn spread(edit land: Land, origin: Spot) -> List<Change> {
  claim every spot: Spot { only_shifted(old land[spot], land[spot]) }
  claim all_listened(origin, old land, land)
  claim accounts_for(result, old land, land)
  claim is_once_each_nearest_first(result, origin)

  order = nearest_first(origin)
  var changes = List<Change>()
  for at, spot in order {
    invariant every change in changes {
      every later in at..order.size { goes_before(origin, change.spot, order[later]) }
    }

    invariant accounts_for(changes, old land, land)

    // Those that have had their go listened, and no later change alters what they found.
    invariant every done in order[..at] {
      if (old land)[done].has_tanuki() {
        land[done].piece == Piece.tanuki(wanted_shape(found_by(done, origin, old land, land), done))
      }
    }

    some(:tanuki(from)) = copy land[spot].piece else continue
    prove found_by(spot, origin, old land, land) == land
    to = wanted_shape(land, spot)
    if to == from { continue }
    spec midway = land
    land[spot].piece = Piece.tanuki(to)
    prove every done in order[..at + 1] {
      found_by(done, origin, old land, land) == found_by(done, origin, old land, midway)
    }

    changes.push(Change { spot, from, to })
  }

  changes
}

// The land after a turn in which no tile is placed, though the tanuki go in that turn's order.
pub fn without_tile(before: Land, origin: Spot) -> Land {
  claim every spot: Spot { only_shifted(before[spot], result[spot]) }
  claim all_listened(origin, before, result)

  var land: Land = copy before
  _ = spread(edit land, origin)
  land
}
