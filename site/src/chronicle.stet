// Tells what the tile in hand would do, or else what the latest turn did.
import ./art/portrait { Portrait }
import ./forecast
import ./played
import ./rules/game { Turn }
import ./rules/grid
import ./rules/ripple { Change }
import ./shown
import ./words { Tense }

pub view Chronicle() {
  if forecast.turn is some(turn) {
    <section class="note chronicle foreseen">
      <Account turn={turn} changes={turn.changes} tense={:would}/>
    </section>
  }
  <div aria-live="polite">
    if played.game.turns.last() is some(turn) {
      <section class="note chronicle past">
        <Account turn={turn} changes={shown.changes} tense={:did}/>
      </section>
    }
  </div>
}

view Account(turn: Turn, changes: [Change], tense: Tense) {
  applause = turn.applause_for(changes)

  <h3>
    "{words.tile_name(turn.tile)} at {grid.name_of(turn.spot)}"
    if tense == :would { "?" }
    <small>
      "{words.signed(turn.joy_gained)} joy"
      if applause > 0 and played.mode == :festival { ", +{applause} applause" }
    </small>
  </h3>
  if turn.changes.is_empty() { <p>{tense.no_change}</p> }
  <ol class="pictured">
    for i, change in changes key i {
      <li>
        <Portrait piece={:tanuki(change.to)}/>
        <span>
          {words.change_told(change, tense)}
          if played.is_marked(turn, change) { " " <em class="anyway">{tense.anyway}</em> }
        </span>
      </li>
    }
  </ol>
}
