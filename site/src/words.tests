test "a shape is named by its parts" {
  expect shape_name([:well]) == "a well"
  expect shape_name([:kettle, :bridge]) == "half kettle and half footbridge"
  expect shape_name([:house, :well, :shrine]) == "part house, part well and part shrine"
}

test "the verdict depends on how near the fox's score you came" {
  expect verdict(401, 400) == "You outfoxed the fox!"
  expect verdict(400, 400) == "An exact tie. How tanuki of you."
  expect verdict(360, 400) == "The fox wins by a whisker."
  expect verdict(359, 400) == "The fox wins this valley."
}

test "votes are told with the leader first" {
  expect votes_told([:house, :well, :well]) == "Votes: 2 for a well, 1 for a house."
  expect votes_told([]) == "Nobody next door is asking for anything."
}
