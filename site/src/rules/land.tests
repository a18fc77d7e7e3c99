test "a map is read into the spots where its letters are drawn" {
  land = read_map("-  H ~\n^ t")
  expect land.count(plot => plot.ground != :sky) == 4
  expect land[1] == Plot { ground: :meadow, piece: Piece.building(:house) }
  expect land[2] == Plot { ground: :stream }
  expect land[8] == Plot { ground: :woods }
  expect land[9] == Plot { ground: :stream, piece: Piece.tanuki([]) }
}

test "a footbridge needs the stream, other buildings need a meadow, and a tanuki takes either" {
  expect Ground.all.filter(ground => suits(:building(:bridge), ground)) == [:stream]
  expect Ground.all.filter(ground => suits(:building(:well), ground)) == [:meadow]
  expect Ground.all.filter(ground => suits(:tanuki, ground)) == [:meadow, :stream]
}
