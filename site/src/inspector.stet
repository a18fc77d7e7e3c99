// Explains the plot that's pointed at, or else the tile in hand.
import ./art/portrait { Portrait }
import ./hand
import ./pointer
import ./rules/forms { Form, Shape }
import ./rules/grid { Spot }
import ./rules/hybrids { hybrid_of }
import ./rules/land { Tile }
import ./rules/needs { Service }
import ./rules/ripple
import ./shown
import ./words

pub view Inspector() {
  if pointer.spot is some(spot) and shown.land[spot].piece is not none {
    <AboutPiece spot={spot}/>
  } else if hand.tile is some(tile) and not shown.is_night {
    <AboutTile tile={tile}/>
  }
}

view AboutTile(tile: Tile) {
  <section class="note inspector">
    <h3>
      {words.tile_name(tile)}
      <small>
        if tile is :guest(_) { "waiting" } else { "in your hand" }
      </small>
    </h3>
    <p>{words.tile_told(tile)}</p>
  </section>
}

view AboutPiece(spot: Spot) {
  plot = shown.land[spot]
  wants = needs.needs_at(shown.land, spot)

  <section class="note inspector">
    <h3>
      {words.plot_name(plot)}
      <small>"{grid.name_of(spot)}, {needs.joy_at(shown.land, spot)} joy"</small>
    </h3>
    if plot.piece is some(:tanuki(shape)) { <Requests spot={spot} shape={shape}/> }
    if plot.piece is some(:guest(guest)) {
      <p>
        "{words.hope_told(guest)} "
        <b>
          if shown.is_guest_pleased { "It's pleased." } else { "It isn't pleased." }
        </b>
      </p>
    }
    if wants.is_empty() and plot.form() is some(form) {
      <p>"It gives {form.provides}, and needs nothing."</p>
    }
    <ul class="pictured needs">
      for form in wants key form.name {
        <Need form={form} service={needs.service_at(shown.land, spot, form)}/>
      }
    </ul>
  </section>
}

view Requests(spot: Spot, shape: Shape) {
  wanted = ripple.wanted_shape(shown.land, spot)

  if hybrid_of(shape) is some(hybrid) { <p><b>"The {hybrid.title}. "</b>{hybrid.remark}</p> }
  <p>{words.votes_told(needs.votes(shown.land, spot))}</p>
  if wanted != shape and not shown.is_rippling {
    <p class="restless">
      "It has had its go this turn, but it's itching to be {words.shape_name(wanted)}."
    </p>
  }
}

view Need(form: Form, service: Service) {
  <li class="need-{service.name}">
    <Portrait piece={:building(form)}/>
    {words.need_told(form, service)}
    <small>"+{service.joy}"</small>
  </li>
}
