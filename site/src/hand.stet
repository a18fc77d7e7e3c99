// The tiles that are waiting to be placed.
import ./art/portrait { Portrait }
import ./rules/land { Tile }
import ./session
import ./words

// Tiles of one kind share a card.
live kinds = Set.of(session.game.hand).keys()

pub fn pick_next() {
  at = @kinds.find(session.tile else return) else return
  session.choose(@kinds[(at + 1) % @kinds.size])
}

pub view Hand() {
  <div class="hand" role="group" aria-label="Your tiles">
    for tile in @kinds key words.tile_name(tile) { <Card tile={tile}/> }
  </div>
  if session.game.turns.is_empty() {
    <p class="prompt">
      <span class="for-mouse">"Point at a plot to see what would happen, and click to place."</span>
      <span class="for-touch">"Tap a plot to see what would happen, and again to place."</span>
    </p>
  }
}

view Card(tile: Tile) {
  live count = session.game.hand.count(other => other == tile)

  <button
    class="tile plain"
    aria-label={words.tile_name(tile)}
    aria-pressed={session.tile == tile}
    on.click={session.choose(tile)}
  >
    <Portrait piece={tile.piece()}/>
    <span>{words.tile_name(tile)}</span>
    if @count > 1 { <span class="count">"×{@count}"</span> }
  </button>
}
