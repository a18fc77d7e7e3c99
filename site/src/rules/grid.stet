// The map is a grid of hexagons, numbered in reading order. Even rows sit half a step to the right.

pub const columns = 8
pub const rows = 7
pub const spot_count = columns * rows

pub type Spot = Int where 0 <= it < spot_count

// Every map includes this spot.
pub const middle: Spot = 27

pub fn row_of(spot: Spot) -> Int { spot / columns }

// How far across the map a spot is, in half steps. Neighbors in a row are two of them apart.
pub fn across(spot: Spot) -> Int { spot % columns * 2 + 1 - row_of(spot) % 2 }

// The spot in this row that's so many half steps across, if there is one.
pub fn spot_at(row: Int, half_steps: Int) -> Spot? {
  if not (0 <= row < rows and 0 <= half_steps < columns * 2) { return none }
  if (row + half_steps) % 2 == 0 { return none }
  row * columns + half_steps / 2
}

// The fewest steps from one spot to the other. Each step to another row goes half a step across
// for free.
pub fn distance(from: Spot, to: Spot) -> Int {
  claim result >= 0 and (result == 0) == (from == to)

  down = (row_of(from) - row_of(to)).abs()
  sideways = (across(from) - across(to)).abs()
  down + max(0, sideways - down) / 2
}

// Two hexagons share a side if they're next in a row, or half a step apart in adjoining rows.
pub spec fn touch(a: Spot, b: Spot) -> Bool {
  ((row_of(a) - row_of(b)).abs(), (across(a) - across(b)).abs()) is (0, 2) | (1, 1)
}

// No step gains more than one, and some step gains one, so a distance is the shortest walk.
pub proof fn distance_is_fewest_steps(from: Spot, to: Spot) {
  claim every step: Spot {
    if touch(from, step) { distance(from, to) <= distance(step, to) + 1 }
  }

  claim from == to or any step: Spot {
    touch(from, step) and distance(from, to) == distance(step, to) + 1
  }

  // Go along the row, or else to the next row, on the side that's nearer if the grid has it.
  down = (row_of(to) - row_of(from)).clamp(-1, 1)
  stride = if down == 0 { 2 } else { 1 }
  goes_right = across(to) > across(from) or across(from) == 0
  half_steps = across(from) + if goes_right { stride } else { -stride }
  if from != to {
    step = (row_of(from) + down) * columns + half_steps / 2
    prove touch(from, step) and distance(from, to) == distance(step, to) + 1
  }
}

pub const all_spots: List<Spot> = list_spots()

// Whatever is added up over the map counts each spot, and counts it once.
claim all_spots.size == spot_count and every spot: Spot { all_spots[spot] == spot }

fn list_spots() -> List<Spot> {
  var spots = List<Spot>()
  for spot in 0..spot_count { spots.push(spot) }
  spots
}

const neighbor_lists: List<List<Spot>> =
  all_spots.map(spot => all_spots.filter(other => distance(spot, other) == 1))

// The spots that touch this one, in reading order.
pub fn neighbors(spot: Spot) -> [Spot] {
  claim every other: Spot { result.has(other) == touch(spot, other) }

  // Nobody is listed twice, which would give them two votes.
  claim every later in 0..result.size {
    every earlier in 0..later { result[earlier] < result[later] }
  }

  neighbor_lists[spot]
}

// A name such as "C4", with a letter for the column and a number for the row.
pub fn name_of(spot: Spot) -> Text { "{Char(u8(65 + spot % columns))}{row_of(spot) + 1}" }
