// Makes a valley and its carts from a number, so that the same number always gives the same game.
import random { Rng }
import ./forms { Form }
import ./game { Game }
import ./grid { Spot }
import ./guests
import ./land { Land, Piece, Tile, read_map }

pub const days = 5
const tanuki_per_day = 3
const buildings_per_day = 2
const woods_count = 5
const founders: List<Form> = [:house, :house, :shrine]

const stock: List<Form> = [
  :house, :house, :house, :house, :kettle, :well, :bridge, :lantern, :shrine, :shrine,
]

const outline = """
  -  . . . . .
  - . . . . . .
   . . . . . . .
  . . . . . . . .
   . . . . . . .
  - . . . . . .
  -  . . . . .
  """

// The land with a stream and some woods, before anyone has built on it.
fn wild_land(edit rng: Rng) -> Land {
  var land = read_map(outline)
  var half_steps = 5 + 2 * rng.below(3)
  for row in 0..grid.rows {
    spot = grid.spot_at(row, half_steps) else panic("the stream stays on the grid")
    land[spot].ground = :stream

    // Saves rest on this. Stet promises that `float` stays the same, but doesn't for `chance`.
    goes_left = half_steps > 9 or (half_steps >= 5 and rng.float() < 0.5)
    half_steps += if goes_left { -1 } else { 1 }
  }

  edges = free_meadows(land)
    .filter(spot => grid.neighbors(spot).count(other => land[other].ground != :sky) < 6)
  for spot in rng.sample(edges, woods_count) { land[spot].ground = :woods }
  land
}

fn free_meadows(land: Land) -> List<Spot> {
  grid.all_spots.filter(spot => land[spot].accepts(:building(:house)))
}

fn fill_carts(edit rng: Rng) -> List<List<Tile>> {
  var buildings = stock.map(form => Tile.building(form))
  rng.shuffle(edit buildings)
  List.filled_by(days, day => {
    List.filled(tanuki_per_day, Tile.tanuki)
      + buildings[day * buildings_per_day..(day + 1) * buildings_per_day]
  })
}

pub const last_to_choose = 999_999

// The valley that a player has typed, or none if that isn't one to choose.
pub fn read_number(typed: Str) -> Int? {
  claim every number: Int {
    (result == number) == (typed.trim().to_int() == number and 1 <= number <= 999_999)
  }

  number = try typed.trim().to_int()
  if 1 <= number <= last_to_choose { number } else { none }
}

// A save can hold any number, so the last one leads back to the first.
pub fn next_number(number: Int) -> Int { number.checked_add(1) else 1 }

pub fn festival(number: Int) -> Game {
  var rng = random.new(number)
  var land = wild_land(edit rng)
  for i, spot in rng.sample(free_meadows(land), founders.size) {
    land[spot].piece = Piece.building(founders[i])
  }

  Game(land, :carts(fill_carts(edit rng)), guests: guests.coming_to(number))
}

pub fn sandbox(number: Int) -> Game {
  var rng = random.new(number)
  Game(wild_land(edit rng), :endless)
}
