test "a valley has an unbroken stream from top to bottom, and room for every tile" (number: u16) {
  game = festival(number)
  land = game.village.land
  stream = grid.all_spots.filter(spot => land[spot].ground == :stream)
  expect stream.map(grid.row_of) == [0, 1, 2, 3, 4, 5, 6]
  for i in 1..stream.size { expect grid.distance(stream[i - 1], stream[i]) == 1 }
  expect land.count(plot => plot.ground != :sky) == 44
  expect land.count(plot => plot.piece is not none) == 3
  expect free_meadows(land).size == 29
}

test "every valley's carts bring the same tiles, with three tanuki a day" (number: u16) {
  :carts(carts) = festival(number).supply else panic("a festival has carts")
  expect carts.map(cart => (cart.size, cart.count(tile => tile == :tanuki)))
    == List.filled(5, (5, 3))
  tiles = carts.flat_map(cart => cart)
  expect Form.all.map(form => tiles.count(tile => tile == :building(form))) == [4, 1, 1, 1, 1, 2]
}

test "a number always gives the same valley, and the next gives another" {
  expect festival(7) == festival(7)
  expect festival(7).village != festival(8).village
}

test read_number {
  "1"                    => 1
  " 42 "                 => 42
  "999999"               => 999_999
  "0"                    => none
  "-7"                   => none
  "1000000"              => none
  "99999999999999999999" => none
  "2.5"                  => none
  "1e3"                  => none
  "7 8"                  => none
  "tea"                  => none
  ""                     => none
}
