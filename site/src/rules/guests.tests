import ./forms { Form, Shape }
import ./land { read_map }
import ./needs
import ./village { NoRoom, Village }

fn sought(valley: Int) -> List<Text> { coming_to(valley).map(guest => "{guest.seeks.title}") }

test "a valley's number picks its first guest's hybrid, and each later one is four places on" {
  expect sought(7) == ["Kettlebridge", "Wet Wick", "Dim Spirit", "Lighthouse", "Foglamp"]
  expect sought(each(1, 16))
    == ["Steamhouse", "God's Spare Room", "Holy Teapot", "Paper Span", "Damp Cottage"]
  expect sought(999_999)[0] == "Holy Teapot"
}

test "the round goes on through every number that a save can hold" {
  expect sought(0) == sought(15) and sought(-1) == sought(14)
  expect sought(Int.max_value()) == sought(7) and sought(Int.min_value()) == sought(7)
}

const pilgrim = Guest { traveler: :pilgrim, seeks: :kettle_bridge }

// The pilgrim is on the bank, with a row of tanuki on its other side.
fn seated_by(shapes: [Shape]) -> Land {
  var land = read_map(" ~ . . .")
  land[1].piece = Piece.guest(pilgrim)
  for i, shape in shapes { land[2 + i].piece = Piece.tanuki(shape) }
  land
}

test "a guest needs its hybrid's two forms in order, and the stream adds none" {
  expect needs.needs_at(seated_by([]), 1) == [:kettle, :bridge]
  expect needs.votes(seated_by([[]]), 2) == [:kettle]
  expect needs.joy_at(seated_by([[Form.bridge]]), 1) == 3
  expect needs.joy_at(seated_by([[Form.kettle, Form.bridge]]), 1) == 2
}

test "only the very hybrid, and only next door, pleases a guest" {
  expect is_pleased(seated_by([[Form.kettle, Form.bridge]]))
  expect not is_pleased(seated_by([[Form.kettle]]))
  expect not is_pleased(seated_by([[Form.kettle, Form.well]]))
  expect not is_pleased(seated_by([[Form.kettle, Form.bridge, Form.lantern]]))
  expect not is_pleased(seated_by([[], [Form.kettle, Form.bridge]]))
}

test "a guest only sits on an empty meadow" {
  var village = Village(read_map(" H T ~ ^ ."))
  for spot in 0..4 { expect village.place(:guest(pilgrim), spot) fails NoRoom {} }
  _ = village.place(:guest(pilgrim), 4)
  expect village.land[4].piece == Piece.guest(pilgrim)
}
