// The travelers who come to the festival, each hoping to see one hybrid.
import ./grid { Spot }
import ./hybrids { Hybrid }
import ./land { Land, Piece }

// One comes each day, in this order.
pub type Traveler = pilgrim | peddler | minstrel | poet | fisher

pub data Guest { traveler: Traveler, seeks: Hybrid }

// How a guest's day ended.
pub type Visit = pleased | disappointed | passed_by

// What a guest gives if it's pleased at dusk.
pub const gift = 30

const places_on_each_day = 4

// The guests of this valley's festival, day by day.
pub fn coming_to(valley: Int) -> List<Guest> {
  claim result.size == 5
  claim every day, guest in result {
    Int(guest.traveler) == day and (valley - 1 + 4 * day - Int(guest.seeks)) % 15 == 0
  }

  // A save can hold any number.
  claim never panics

  first = valley.floor_mod(Hybrid.all.size) - 1
  Traveler.all.map(traveler => {
    place = first + Int(traveler) * places_on_each_day
    Guest { traveler, seeks: Hybrid.all[place.floor_mod(Hybrid.all.size)] }
  })
}

// There's a guest here, and a plot that touches it has a hybrid of just the two forms that it
// seeks.
pub spec fn sees_its_hybrid(land: Land, spot: Spot) -> Bool {
  land[spot].piece is some(:guest(guest)) and any other: Spot {
    grid.touch(spot, other)
      and land[other].piece == Piece.tanuki([guest.seeks.first, guest.seeks.second])
  }
}

// Whether there's a guest on this land who's pleased.
pub fn is_pleased(land: Land) -> Bool {
  claim result == any spot: Spot { sees_its_hybrid(land, spot) }

  grid.all_spots.any(spot => {
    some(:guest(guest)) = land[spot].piece else return false
    grid.neighbors(spot).any(other => land[other].piece == Piece.tanuki(guest.seeks.shape()))
  })
}
