// The travelers who come to the festival, each hoping to see one hybrid.
import ./hybrids { Hybrid }

// One comes each day, in this order.
pub type Traveler = pilgrim | peddler | minstrel | poet | fisher

pub data Guest { traveler: Traveler, seeks: Hybrid }

const places_on_each_day = 4

// The guests of this valley's festival, day by day.
pub fn coming_to(valley: Int) -> List<Guest> {
  claim result.size == 5
  claim every day, guest in result {
    Int(guest.traveler) == day and (valley - 1 + 4 * day - Int(guest.seeks)) % 15 == 0
  }

  // A save can hold any number.
  claim never panics

  first = valley.floor_mod(Hybrid.all.size) - 1
  Traveler.all.map(traveler => {
    place = first + Int(traveler) * places_on_each_day
    Guest { traveler, seeks: Hybrid.all[place.floor_mod(Hybrid.all.size)] }
  })
}
