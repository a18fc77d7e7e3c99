import ./forms { Form, Shape }
import ./land { read_map }
import ./needs

fn village_of(picture: Str) -> Village { Village(read_map(picture)) }

fn shapes(changes: [Change]) -> List<(Int, Shape)> {
  changes.map(change => (Int(change.spot), change.to))
}

test "a tanuki becomes what most of its neighbors ask for" {
  // Two houses ask for a kettle, and the shrine asks for a lantern.
  var village = village_of(" H . H\n- S")
  expect needs.votes(village.land, 1) == [:kettle, :kettle, :lantern]
  expect shapes(village.place(:tanuki, 1)) == [(1, [:kettle])]
}

test "a tie leaves it half kettle and half footbridge, until a third neighbor settles it" {
  var village = village_of(" H . H ~\n- .")
  expect shapes(village.place(:tanuki, 1)) == [(1, [:kettle, :bridge])]
  expect village.place(:building(:house), 9)
    == [Change { spot: 1, from: [:kettle, :bridge], to: [:kettle] }]
}

test "a tanuki that nobody needs any more keeps its shape" {
  var village = village_of(" . B .")
  _ = village.place(:tanuki, 2)
  expect village.place(:building(:lantern), 0).is_empty()
  expect village.land[2].form() == Form.lantern
}

test "a pair of tanuki settles down, and doesn't flicker from turn to turn" {
  // The kettle asks the house for water, which leaves that one stuck halfway.
  var village = village_of(" . T T . . . .")
  expect shapes(village.place(:building(:shrine), 0)) == [(1, [:house]), (2, [:kettle])]
  expect shapes(village.place(:building(:lantern), 6)) == [(1, [:house, :well])]
  expect village.place(:building(:lantern), 5).is_empty()
}

test "a ripple runs outward from the new tile, whichever way that is" {
  var rightward = village_of(" . T T T")
  expect shapes(rightward.place(:building(:shrine), 0))
    == [(1, [:house]), (2, [:kettle]), (3, [:well])]
  var leftward = village_of(" T T T .")
  expect shapes(leftward.place(:building(:shrine), 3))
    == [(2, [:house]), (1, [:kettle]), (0, [:well])]
}

test "tanuki that are equally near go in reading order, and each hears of the one before" {
  var village = village_of(" T . T")
  expect shapes(village.place(:building(:house), 1)) == [(0, [:kettle]), (2, [:well])]
}

test "a tanuki that has had its go waits for the next turn" {
  // The tanuki by the shrine becomes a house too late for the nearer one to hear its request.
  var village = village_of(" . T T S . .")
  expect shapes(village.place(:building(:lantern), 0)) == [(2, [:house])]
  expect shapes(village.place(:building(:lantern), 5)) == [(1, [:kettle])]
}

test "a tile is refused where there's no room, and nothing changes" {
  var village = village_of(" H T ~ ^ .")
  before = copy village
  for spot in 0..4 { expect village.place(:building(:well), spot) fails NoRoom {} }
  expect village.place(:building(:bridge), 4) fails NoRoom {}
  expect village.place(:tanuki, 5) fails NoRoom {}
  expect village == before
}
