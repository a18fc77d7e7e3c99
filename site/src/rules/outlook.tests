import ./land { Tile, read_map }

test "a guest is said to pass by when the night would come early, with tiles still in hand" {
  cart = [Tile.tanuki, Tile.building(:bridge)]
  start = Game(read_map(" . . ~"), :carts([cart]), guests: guests.coming_to(1))
  expect start.after(:place(:tanuki, 2)) is some(stuck)
    and between(start, stuck) == Outlook.passes_by
  expect start.after(:place(:tanuki, 1)) is some(free) and between(start, free) is none
}
