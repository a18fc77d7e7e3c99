// A turn is played all at once, so the page winds it back to show its ripple a change at a time.
part of game

// The land partway through the latest turn, with its last few changes still to come.
pub fn Game.land_before_last(self, count: Size) -> Land {
  spec changes = @turns.last()?.changes else []
  claim every at, change in changes {
    result[change.spot].piece
      == Piece.tanuki(if at < changes.size - count { change.to } else { change.from })
  }

  claim every spot: Spot {
    result[spot] == @village.land[spot] or changes.any(c => c.spot == spot)
  }

  // No building is ever drawn as anything else, even for a moment.
  claim every spot: Spot { ripple.only_shifted(@village.land[spot], result[spot]) }
  claim if count == 0 { result == @village.land }

  var land = copy @village.land
  turn = @turns.last() else return land
  for change in turn.changes[max(0, turn.changes.size - count)..] {
    land[change.spot].piece = Piece.tanuki(change.from)
  }

  land
}

// The applause partway through the latest turn, with its last few changes still to come.
pub fn Game.applause_before_last(self, count: Size) -> Int {
  // Nothing is shown that won't be paid, and in the end all of it is.
  claim result <= @applause() and if count == 0 { result == @applause() }

  // None of a turn's applause is shown before its ripple begins.
  claim if @turns.last() is some(turn) and count >= turn.changes.size {
    result == @applause() - applause_due(turn)
  }

  turn = @turns.last() else return 0
  seen = turn.changes[..max(0, turn.changes.size - count)]
  @applause() - turn.applause_for(turn.changes) + turn.applause_for(seen)
}

// A ripple is shown as it happened. It starts from the new tile with nothing else changed, and
// each tanuki changes in just the land whose requests it heard. Game.play gives what's required.
pub proof fn ripple_is_shown_truly(before: Land, game: Game, turn: Turn, count: Size) {
  require game.turns.last() == turn
  require is_turn(before, turn.tile, turn.spot, turn.changes, game.village.land)

  spec placed = just_placed(before, turn.tile, turn.spot)
  spec shown = game.land_before_last(count)
  spec next = turn.changes.size - count
  claim if next <= 0 { shown == placed }
  claim if 0 <= next < turn.changes.size {
    shown == ripple.found_by(turn.changes[next].spot, turn.spot, placed, game.village.land)
  }

  prove every spot: Spot {
    if next <= 0 { shown[spot] == placed[spot] }
  }

  prove every spot: Spot {
    if 0 <= next < turn.changes.size {
      shown[spot]
        == if ripple.goes_before(turn.spot, spot, turn.changes[next].spot) {
          game.village.land[spot]
        } else {
          placed[spot]
        }
    }
  }
}
