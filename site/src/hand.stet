// The tiles that are waiting to be placed, and the guest who waits beside them.
import ./art/portrait { Portrait }
import ./played
import ./rules/land { Tile }
import ./words

// The tile in hand is the one that was last chosen, until those run out.
var chosen: Tile? = none

pub live tile = if @chosen is some(chosen) and played.game.choices().has(chosen) {
  @chosen
} else {
  played.game.hand.first()
}

pub fn choose(choice: Tile) { @chosen = choice }

pub fn forget_choice() { @chosen = none }

// Tiles of one kind share a card.
live kinds = Set.of(played.game.hand).keys()

pub fn pick_next() {
  cards = Set.of(played.game.choices()).keys()
  at = cards.find(@tile else return) else return
  choose(cards[(at + 1) % cards.size])
}

pub view Hand() {
  <div class="hand" role="group" aria-label="Your tiles">
    for tile in @kinds key words.tile_name(tile) { <Card tile={tile}/> }
  </div>
  if played.game.waiting is some(guest) { <Card tile={:guest(guest)}/> }
  if played.game.turns.is_empty() {
    <p class="prompt">
      <span class="for-mouse">"Point at a plot to see what would happen, and click to place."</span>
      <span class="for-touch">"Tap a plot to see what would happen, and again to place."</span>
    </p>
  }
}

view Card(tile: Tile) {
  live count = played.game.hand.count(other => other == tile)

  <button
    class="tile plain"
    class.guest={tile is :guest(_)}
    aria-label={words.tile_name(tile)}
    aria-pressed={@tile == tile}
    on.click={choose(tile)}
  >
    <Portrait piece={tile.piece()}/>
    <span>{words.tile_name(tile)}</span>
    if @count > 1 { <span class="count">"×{@count}"</span> }
    if tile is :guest(guest) {
      <span class="sought"><Portrait piece={:tanuki(guest.seeks.shape())}/></span>
    }
  </button>
}
