// Tells what the latest turn did, as it's shown on the map.
import ./art/portrait { Portrait }
import ./rules/game { applause_for }
import ./rules/grid
import ./session
import ./words

pub view Chronicle() {
  turn = session.game.turns.last() else return
  applause = applause_for(session.changes)

  <section class="note chronicle" aria-live="polite">
    <h3>
      "{words.tile_name(turn.tile)} at {grid.name_of(turn.spot)}"
      <small>
        "{words.signed(turn.joy_gained)} joy"
        if applause > 0 { ", +{applause} applause" }
      </small>
    </h3>
    if turn.changes.is_empty() { <p>"No tanuki changed."</p> }
    <ol class="pictured">
      for i, change in session.changes key i {
        <li><Portrait piece={:tanuki(change.to)}/>{words.change_told(change)}</li>
      }
    </ol>
  </section>
}
