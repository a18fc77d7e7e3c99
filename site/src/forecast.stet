// Shows what would happen if the tile in hand went where the player is pointing.
import ./art/ground { move_to }
import ./art/portrait { Figure }
import ./marks { Number }
import ./pointer
import ./rules/game { Turn }
import ./rules/grid { Spot }
import ./rules/land { Piece }
import ./session
import ./words

// It's the real turn, played on a copy of the game, so it can't disagree with what follows.
pub live turn = foresee()

fn foresee() -> Turn? {
  if not session.is_settled { return none }
  next = try session.game.after(:place(try session.tile, try pointer.spot))
  next.turns.last()
}

// The piece that would be new or different at this spot.
pub fn ghost_at(spot: Spot) -> Piece? {
  coming = try @turn
  if coming.changes.first_where(change => change.spot == spot) is some(change) {
    return Piece.tanuki(change.to)
  }

  if spot == coming.spot { coming.tile.piece() } else { none }
}

pub view Ghost(piece: Piece) {
  <g class="ghost-piece" transform="translate(0 12)"><Figure piece={piece}/></g>
}

pub view Marks() {
  coming = @turn else return

  for i, change in coming.changes key i {
    if coming.changes.size > 1 or change.spot != coming.spot {
      <g transform={move_to(change.spot)}>
        <Number number={i + 1} is_marked={session.is_marked(coming, change)}/>
      </g>
    }
  }
  <g
    class="promise"
    class.loss={coming.joy_gained < 0}
    transform="{move_to(coming.spot)} translate(0 34)"
  >
    <rect x="-33" y="-11" width="66" height="22" rx="11"/>
    <text y="4.5">"{words.signed(coming.joy_gained)} joy"</text>
  </g>
}
