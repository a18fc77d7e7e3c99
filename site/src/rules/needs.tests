import ./land { Piece, read_map }

test "a house wishes for tea, then water, then a blessing, and then nothing" {
  expect wish_at(read_map("-  H"), 1) == Form.kettle
  expect wish_at(read_map(" K H"), 1) == Form.well
  expect wish_at(read_map(" K H W"), 1) == Form.shrine
  expect wish_at(read_map(" K H W\n- S"), 1) is none
}

test "only the next plot counts as a neighbor" {
  expect wish_at(read_map(" H . K"), 0) == Form.kettle
}

test "on the bank, a place that people walk to wants a crossing first" {
  expect needs_at(read_map(" H ~"), 0) == [:bridge, :kettle, :well, :shrine]
  expect needs_at(read_map(" K B"), 0) == [:bridge, :well, :house, :lantern]
  expect needs_at(read_map(" S ~"), 0) == [:bridge, :house, :lantern]
  expect needs_at(read_map(" B ~"), 0) == [:lantern]
  expect needs_at(read_map(" W ~"), 0).is_empty()
  expect needs_at(read_map(" L ~"), 0).is_empty()
}

test "a house goes on asking a tanuki for the job that it's doing" {
  var land = read_map(" T H T")
  land[0].piece = Piece.tanuki([:kettle])
  expect request(land, 1, 0) == Form.kettle
  expect request(land, 1, 2) == Form.well
}

test "a disguised tanuki has needs, but a hybrid and a furry one have none" {
  var land = read_map(" T T")
  expect votes(land, 1).is_empty()
  land[0].piece = Piece.tanuki([:kettle])
  expect votes(land, 1) == [:well]
  land[0].piece = Piece.tanuki([:house, :kettle])
  expect votes(land, 1).is_empty()
}

test "a need brings 3 joy if it's met, and 1 if only hybrids meet it, however many" {
  // The house has tea and water, and the kettle has company.
  expect total_joy(read_map(" K H W")) == 9

  var land = read_map(" T H T")
  land[0].piece = Piece.tanuki([:kettle, :well])
  expect total_joy(land) == 2
  land[2].piece = Piece.tanuki([:kettle, :bridge])
  expect total_joy(land) == 2
  expect wish_at(land, 1) == Form.kettle
}
