import ./forms { most_requested }

test "every tie between two forms has one entry" {
  for first in Form.all {
    for second in Form.all {
      expect (hybrid_of(most_requested([first, second])) is none) == (first == second)
    }
  }

  expect Hybrid.all.size == 15
}
