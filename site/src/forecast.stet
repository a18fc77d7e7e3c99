// Shows what would happen if the tile in hand went where the player is pointing.
import ./art/ground { move_to, x_of, y_of }
import ./art/portrait { Figure }
import ./hand
import ./marks { Number }
import ./played
import ./pointer
import ./rules/game { Game }
import ./rules/grid { Spot }
import ./rules/guests { is_pleased }
import ./rules/land { Piece }
import ./rules/outlook { Outlook }
import ./shown
import ./words

// It's the real turn, played on a copy of the game, so it can't disagree with what follows.
live next = foresee()
pub live turn = @next?.turns.last()
live would_please = @next is some(after) and is_pleased(after.village.land)

fn foresee() -> Game? {
  if shown.has_changes_to_come { return none }
  played.game.after(:place(try hand.tile, try pointer.spot))
}

// The piece that would be new or different at this spot.
pub fn ghost_at(spot: Spot) -> Piece? {
  coming = try @turn
  if coming.changes.first_where(change => change.spot == spot) is some(change) {
    return Piece.tanuki(change.to)
  }

  plot = shown.land[spot]
  if plot.has_guest() and @would_please != shown.is_guest_pleased { return plot.piece }
  if spot == coming.spot { coming.tile.piece() } else { none }
}

pub view Ghost(piece: Piece) {
  <g class="ghost-piece" transform="translate(0 12)">
    <Figure piece={piece} is_pleased={@would_please}/>
  </g>
}

pub view Marks() {
  coming = @turn else return

  for i, change in coming.changes key i {
    if coming.changes.size > 1 or change.spot != coming.spot {
      <g transform={move_to(change.spot)}>
        <Number number={i + 1} is_marked={played.is_marked(coming, change)}/>
      </g>
    }
  }

  // This is the gap between two rows of bubbles, and it's clear of a finger on the plot.
  <g transform="{move_to(coming.spot)} translate(0 -77)">
    <g class="promise" class.loss={coming.joy_gained < 0}>
      <rect x="-32" width="64" height="21" rx="10.5"/>
      <text y="15.5" font-size="16">"{words.signed(coming.joy_gained)} joy"</text>
    </g>
  </g>
  if @next is some(after) and outlook.between(played.game, after) is some(news) {
    <GuestNews news={news}/>
  }
}

// It hangs on the cliffs under the map, where it covers nothing and is just above the hand.
view GuestNews(news: Outlook) {
  last = played.spots.last() else return
  center = played.spots.sum(x_of) / played.spots.size

  <g transform="translate({center} {y_of(last) + 44})">
    <g class="outlook {news.name}">
      <rect x="-200" width="400" height="26" rx="13"/>
      <text y="19" font-size="17">{words.outlook_told(news)}</text>
    </g>
  </g>
}
