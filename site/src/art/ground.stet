// The hexagons of the map. Each is drawn around the origin, and is squashed as if seen from a hill.
import ../rules/grid { Spot }
import ../rules/land { Ground }

pub const outline = "M0-48L50-24V24L0 48L-50 24V-24Z"

pub fn x_of(spot: Spot) -> Int { grid.across(spot) * 50 }
pub fn y_of(spot: Spot) -> Int { grid.row_of(spot) * 72 }
pub fn move_to(spot: Spot) -> Text { "translate({x_of(spot)} {y_of(spot)})" }

// A number from 0 to 2 that looks random, so that plots differ but each stays the same.
fn variety(spot: Spot) -> Int { (spot * spot * 7 + spot * 3) % 11 % 3 }

// These fade the cliffs and the waterfall into the mist.
pub view Fades() {
  <defs>
    <linearGradient id="cliff" class="cliff" x2="0" y2="1"><FadeStops/></linearGradient>
    <linearGradient id="cliff-shade" class="cliff-shade" x2="0" y2="1"><FadeStops/></linearGradient>
    <linearGradient id="falls" class="falls" x2="0" y2="1"><FadeStops/></linearGradient>
  </defs>
}

view FadeStops() {
  <stop offset=".35"/>
  <stop offset="1" stop-opacity="0"/>
}

// Only the plots at the front show their cliffs, since each row covers the one behind.
pub view Terrain(spot: Spot, ground: Ground) {
  if ground == :stream {
    <path class="falls-face bare" d="M-50 24L0 48L50 24V180H-50Z"/>
    <path class="line falling" d="M-36 34v70M-18 46v80M2 50v66M20 44v84M37 32v70"/>
    <path class="water bare" d={outline}/>
    <path class="line wave" d="M-32-10q6-6 12 0t12 0M6 2q6-6 12 0t12 0M-20 19q6-6 12 0t12 0"/>
  } else {
    <path class="left-face bare" d="M-50 24L0 48V180H-50Z"/>
    <path class="right-face bare" d="M50 24L0 48V180H50Z"/>
    <path class="line crack" d="M-42 48l16 7m8 16l12 5M12 64l14-6m4 16l12-6"/>
    <path class="turf bare" d="M-50 24L0 48L50 24v9L0 57L-50 33Z"/>
    <path class="grass shade-{variety(spot)}" d={outline}/>
    <path class="line tuft" d={tufts(variety(spot))}/>
    if variety(spot) == 1 {
      <path class="line daisies" d="M-33 12h.1M-27 17h.1M30-14h.1"/>
    }
  }
}

table tufts(variety: Int) -> Str {
  0    => "M-30 6l-2-6m5 6l1-8M22 20l-2-6m5 6l2-7"
  1    => "M26 8l-2-6m5 6l1-8"
  else => "M-16-20l-2-6m5 6l1-8M-8 28l-2-6m5 6l2-7"
}

pub view Woods(spot: Spot) {
  <g transform="translate(-19 -4) scale(.85)"><Cedar/></g>
  <g transform="translate(20 -2)">
    if variety(spot) == 0 { <Cedar/> } else { <Maple/> }
  </g>
  <g transform="translate(-5 21) scale(.8)">
    if variety(spot) == 0 { <Maple/> } else { <Cedar/> }
  </g>
}

view Cedar() {
  <path class="timber" d="M-3 0V-12H3V0Z"/>
  <path class="cedar" d="M0-60L13-39H8L18-24H12L22-9H-22L-12-24H-18L-8-39H-13Z"/>
}

view Maple() {
  <path class="timber" d="M-3 0V-20H3V0Z"/>
  <path class="maple" d="M-13-14a11 11 0 0 1-4-20a17 16 0 0 1 34 0a11 11 0 0 1-4 20Z"/>
  <path class="line thin faint" d="M-10-30q4 4 8 0M3-23q4 4 8 0M1-39q4 4 8 0"/>
}
