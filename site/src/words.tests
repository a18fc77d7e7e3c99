test "a shape is named by its parts" {
  expect shape_name([:well]) == "a well"
  expect shape_name([:kettle, :bridge]) == "half kettle and half footbridge"
  expect shape_name([:house, :well, :shrine]) == "part house, part well and part shrine"
}
