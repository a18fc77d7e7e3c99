// The applause that a ripple earns, which is for the tile's own changes.
part of game

pub const applause_per_change = 5

// The villagers love a show, so they clap for each of the tile's own changes after the first. This
// is for the changes that they've seen, which may be only the first few of the turn.
pub fn Turn.applause_for(self, seen: [Change]) -> Int {
  max(0, seen.count(change => not @anyway.has(change)) - 1) * applause_per_change
}

pub fn Game.applause(self) -> Int { @turns.sum(turn => turn.applause_for(turn.changes)) }

// Whether this tanuki would have taken this same shape, had the plot been left empty.
spec fn happens_anyway(before: Land, spot: Spot, change: Change) -> Bool {
  ripple.without_tile(before, spot)[change.spot].piece == Piece.tanuki(change.to)
}

spec fn applause_due(turn: Turn) -> Int {
  own = turn.changes.count(change => not turn.anyway.has(change))
  if own > 1 { 5 * (own - 1) } else { 0 }
}

// A change that would have happened anyway never earns applause, and the tile's own do, after the
// first. Game.play gives what's required.
pub proof fn applause_is_earned(before: Game, after: Game, turn: Turn) {
  require after.turns == before.turns + [turn]
  require every change in turn.changes {
    turn.anyway.has(change) == happens_anyway(before.village.land, turn.spot, change)
  }

  spec own =
    turn.changes.count(change => not happens_anyway(before.village.land, turn.spot, change))
  claim after.applause() == before.applause() + if own > 1 { 5 * (own - 1) } else { 0 }
}
