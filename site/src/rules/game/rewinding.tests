import ../land { read_map }

test "a turn can be wound back a change at a time" {
  var game = Game(read_map(" . T T"), :endless)
  expect game.play(:place(:building(:shrine), 0))
  forms = [2, 1, 0].map(count => game.land_before_last(count)[1..3].map(plot => plot.form()))
  expect forms == [[none, none], [Form.house, none], [Form.house, Form.kettle]]
  expect [9, 2, 1, 0].map(count => game.applause_before_last(count)) == [0, 0, 0, 5]
}
