// The thought bubbles that show what each piece wishes for.
import ./art/buildings { Building }
import ./art/ground { move_to }
import ./forecast
import ./hand
import ./pointer
import ./rules/forms { Form }
import ./rules/grid { Spot }
import ./rules/land { Plot, Tile }
import ./rules/needs
import ./shown

// The tanuki that the player is pointing at, or the place for the one in hand.
live listener = if pointer.spot is some(spot) and would_listen(shown.land[spot]) {
  some(spot)
} else {
  none
}

fn would_listen(plot: Plot) -> Bool {
  plot.has_tanuki() or (hand.tile == Tile.tanuki and plot.accepts(:tanuki))
}

// The neighbors of that tanuki show what they ask of it, and everyone else shows their own wish.
// One that's drawn in a foretold shape shows no wish, since that would be its old shape's.
pub view Bubble(spot: Spot) {
  ghost = forecast.ghost_at(spot)

  // A hybrid asks for nothing, and neither does one that's only foretold.
  if ghost is some(:tanuki([_, _, ..])) { return }

  if @listener is some(listener) and grid.distance(listener, spot) == 1 {
    if needs.request(shown.land, spot, listener) is some(form) {
      <Thought spot={spot} form={form} is_vote={true}/>
    }
  } else if ghost is not some(:tanuki(_)) and needs.wish_at(shown.land, spot) is some(form) {
    <Thought spot={spot} form={form} is_vote={false}/>
  }
}

view Thought(spot: Spot, form: Form, is_vote: Bool) {
  <g transform="{move_to(spot)} translate(33 -27)" data-wish="{grid.name_of(spot)} {form.noun}">
    <g class="bubble" class.vote={is_vote}>
      <path class="balloon" d="M-15 8L-18 18L-8 15A17 17 0 1 0-15 8Z"/>
      <g transform="translate(0 10) scale(.35)"><Building form={form}/></g>
    </g>
  </g>
}
