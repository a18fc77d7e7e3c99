// How a guest's visit ends, and the gift that it may bring.
part of game

fn visit_at_dusk(waiting: Guest?, land: Land) -> Visit {
  if waiting is not none { return :passed_by }
  if is_pleased(land) { :pleased } else { :disappointed }
}

spec fn visit_due(land: Land) -> Visit {
  if any spot: Spot { sees_its_hybrid(land, spot) } { return :pleased }
  if any spot: Spot { land[spot].piece is some(:guest(_)) } { :disappointed } else { :passed_by }
}

pub fn gifts_from(visits: [Visit]) -> Int { visits.count(visit => visit == :pleased) * gift }

// A gift is paid exactly when a guest is pleased as a night falls, and then it's one gift of 30.
pub proof fn gift_is_earned(before: Game, move: Move, after: Game) {
  require before.after(move) == after

  spec is_earned = after.nights.size > before.nights.size
    and any spot: Spot { sees_its_hybrid(after.village.land, spot) }
  claim gifts_from(after.visits) == gifts_from(before.visits) + if is_earned { 30 } else { 0 }
}

// A guest stays as it is from its seating until dawn, and nothing else is ever taken off the map.
pub proof fn only_a_guest_leaves(before: Game, move: Move, after: Game, spot: Spot) {
  require before.after(move) == after

  spec now = after.village.land[spot].piece
  claim match before.village.land[spot].piece {
    some(:guest(guest)) => if move == :dawn { now is none } else { now == Piece.guest(guest) }
    some(:building(form)) => now == Piece.building(form)
    some(:tanuki(_)) => now is some(:tanuki(_))
    none => if now is some(:guest(guest)) {
      move == :place(:guest(guest), spot) and before.waiting == guest
    }
  }
}
