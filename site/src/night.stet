// What the map shows after dark, when the disguises drop.
import ./art/ground { x_of, y_of }
import ./art/tanuki { Dancer }
import ./art/travelers { Wayfarer }
import ./marks { Smoke }
import ./rules/forms { Form }
import ./rules/grid { Spot }
import ./rules/land { Plot }
import ./shown

pub view NightPlot(plot: Plot, spot: Spot) {
  <g transform="translate(0 18)" style.--beat="{spot * 5 % 4 * -150}ms">
    if plot.has_tanuki() {
      <circle class="glow" cy="-22" r="66"/>
      <ellipse class="shadow" cy="2" rx="26" ry="8"/>
      <g class="lit" class.mirrored={spot % 2 == 1}><Dancer/></g>
      <Smoke/>
    } else if plot.piece is some(:guest(guest)) {
      <ellipse class="shadow" cy="2" rx="26" ry="8"/>
      if shown.is_guest_pleased {
        <circle class="glow" cy="-22" r="66"/>
        <g class="lit dancer"><Wayfarer traveler={guest.traveler} mood={:pleased}/></g>
      } else {
        <Wayfarer traveler={guest.traveler} mood={:disappointed}/>
      }
    } else if plot.form() == Form.lantern {
      <circle class="glow" cy="-33" r="80"/>
    }
  </g>
}

pub view Glow() {
  <defs>
    <radialGradient id="glow" class="paper lit">
      <stop offset="0" stop-opacity=".55"/>
      <stop offset="1" stop-opacity="0"/>
    </radialGradient>
  </defs>
}

// A few hover over each map, whatever its size.
pub view Fireflies(spots: [Spot]) {
  for spot in spots {
    if spot % 3 == 0 {
      <circle
        class="firefly"
        cx={x_of(spot) + spot * 17 % 60 - 30}
        cy={y_of(spot) - 30}
        r="2.4"
        style.--beat="{spot * -370}ms"
      />
    }
  }
}
