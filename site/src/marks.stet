// The marks that are drawn over the map, to show what's going on.
import ./art/ground { move_to }
import ./forecast
import ./played
import ./rules/game { Turn }
import ./shown
import ./words

pub view Smoke() {
  <g class="smoke">
    <circle cx="-20" cy="-16" r="19"/>
    <circle cx="20" cy="-18" r="20"/>
    <circle cx="-12" cy="-42" r="20"/>
    <circle cx="14" cy="-46" r="17"/>
    <circle cy="-12" r="20"/>
  </g>
}

// A ring spreads from the new tile, and each tanuki is numbered as it changes.
pub view Ripple(turn: Turn) {
  <g transform={move_to(turn.spot)}>
    <ellipse class="ring" rx="360" ry="290"/>
    if turn.joy_gained != 0 {
      <text class="gain" y="-52">"{words.signed(turn.joy_gained)} joy"</text>
    }
  </g>
  if turn.changes.size > 1 and forecast.turn is none {
    for i, change in shown.changes key i {
      <g transform={move_to(change.spot)}>
        <Number number={i + 1} is_marked={played.is_marked(turn, change)}/>
      </g>
    }
  }
}

pub view Number(number: Int, is_marked: Bool) {
  <g class="order" class.pale={is_marked} transform="translate(-30 -19)">
    <circle r="11"/>
    <text y="5">{number}</text>
  </g>
}
