// Shows what would happen if the tile in hand went where the player is pointing.
import ./art/ground { move_to }
import ./art/portrait { Figure }
import ./marks { Number }
import ./pointer
import ./rules/game { Turn }
import ./rules/grid { Spot }
import ./rules/land { Piece }
import ./session
import ./words

// It's the real turn, played on a copy of the game, so it can't disagree with what follows.
pub live turn = foresee()

fn foresee() -> Turn? {
  if not session.is_settled { return none }
  next = try session.game.after(:place(try session.tile, try pointer.spot))
  next.turns.last()
}

// The piece that would be new or different at this spot.
pub fn ghost_at(spot: Spot) -> Piece? {
  coming = try @turn
  if coming.changes.first_where(change => change.spot == spot) is some(change) {
    return Piece.tanuki(change.to)
  }

  if spot == coming.spot { coming.tile.piece() } else { none }
}

pub view Ghost(piece: Piece) {
  <g class="ghost-piece" transform="translate(0 12)"><Figure piece={piece}/></g>
}

pub view Marks() {
  coming = @turn else return

  for i, change in coming.changes key i {
    if coming.changes.size > 1 or change.spot != coming.spot {
      <g transform={move_to(change.spot)}>
        <Number number={i + 1} is_marked={session.is_marked(coming, change)}/>
      </g>
    }
  }

  // This is the gap between two rows of bubbles, and it's clear of a finger on the plot.
  <g transform="{move_to(coming.spot)} translate(0 -77)">
    <g class="promise" class.loss={coming.joy_gained < 0}>
      <rect x="-32" width="64" height="21" rx="10.5"/>
      <text y="15.5" font-size="16">"{words.signed(coming.joy_gained)} joy"</text>
    </g>
  </g>
}
