// The things that a village is made of, and how a tanuki chooses among them.

pub table Form | noun: Str    | provides: Str {
  house        | "house"      | "company"
  kettle       | "kettle"     | "tea"
  well         | "well"       | "water"
  bridge       | "footbridge" | "a crossing"
  lantern      | "lantern"    | "light"
  shrine       | "shrine"     | "a blessing"
}

// The forms that a tanuki has taken. With none it's its furry self, with one it's in disguise, and
// with more it's a hybrid.
pub type Shape = List<Form>

pub fn votes_for(form: Form, votes: [Form]) -> Int { votes.count(vote => vote == form) }

// Whether someone asked for this form, and no other form was asked for more often.
pub spec fn is_most_requested(form: Form, votes: [Form]) -> Bool {
  votes.has(form)
    and every other: Form { votes.count(v => v == other) <= votes.count(v => v == form) }
}

// The forms come once each, in the order of their table, so a shape can only be written in one way.
pub spec fn is_in_order(shape: [Form]) -> Bool {
  every later in 0..shape.size {
    every earlier in 0..later { Int(shape[earlier]) < Int(shape[later]) }
  }
}

// The shape that these votes lead to. It has every form that ties for first place, and no other.
pub fn most_requested(votes: [Form]) -> Shape {
  claim every form: Form { result.has(form) == is_most_requested(form, votes) }

  // Otherwise the same tie could count as a change or be missed by the album, and a clear winner
  // could be listed twice, as a hybrid of itself.
  claim is_in_order(result)

  // Whoever asks gets some answer.
  claim result.is_empty() == votes.is_empty()

  Form.all.filter(form => {
    count = votes_for(form, votes)
    count > 0 and Form.all.all(other => votes_for(other, votes) <= count)
  })
}
