fn sought(valley: Int) -> List<Text> { coming_to(valley).map(guest => "{guest.seeks.title}") }

test "a valley's number picks its first guest's hybrid, and each later one is four places on" {
  expect sought(7) == ["Kettlebridge", "Wet Wick", "Dim Spirit", "Lighthouse", "Foglamp"]
  expect sought(each(1, 16))
    == ["Steamhouse", "God's Spare Room", "Holy Teapot", "Paper Span", "Damp Cottage"]
  expect sought(999_999)[0] == "Holy Teapot"
}

test "the round goes on through every number that a save can hold" {
  expect sought(0) == sought(15) and sought(-1) == sought(14)
  expect sought(Int.max_value()) == sought(7) and sought(Int.min_value()) == sought(7)
}
