test "the form with the most votes wins, even without a majority" {
  expect most_requested([:well]) == [:well]
  expect most_requested([:well, :kettle, :shrine, :kettle, :house]) == [:kettle]
}

test "an exact tie makes a hybrid of the leaders, whatever order they voted in" {
  expect most_requested([:bridge, :kettle]) == [:kettle, :bridge]
  expect most_requested([:kettle, :bridge, :well, :bridge, :kettle]) == [:kettle, :bridge]
  expect most_requested([:shrine, :well, :house]) == [:house, :well, :shrine]
}

test "with no votes no form wins" { expect most_requested([]).is_empty() }
