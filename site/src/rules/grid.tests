fn neighbor_names(spot: Spot) -> List<Text> { neighbors(spot).map(name_of) }

test "a spot touches six others, or fewer at the edge" {
  expect name_of(27) == "D4"
  expect neighbor_names(27) == ["C3", "D3", "C4", "E4", "C5", "D5"]
  expect neighbor_names(19) == ["D2", "E2", "C3", "E3", "D4", "E4"]
  expect neighbor_names(0) == ["B1", "A2", "B2"]
  expect neighbor_names(55) == ["H6", "G7"]
}

test "a distance is one more than that of the nearest neighbor" {
  for from in all_spots {
    for to in all_spots {
      if from == to { continue }
      nearest = neighbors(from).map(step => distance(step, to)).min()
      expect nearest == distance(from, to) - 1
    }
  }
}

test "a spot is found by its row and how far across it is" {
  for spot in all_spots { expect spot_at(row_of(spot), across(spot)) == spot }
  expect spot_at(0, 0) is none
  expect spot_at(1, -2) is none
  expect spot_at(0, 17) is none
  expect spot_at(7, 0) is none
}
