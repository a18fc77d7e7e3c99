// The map, drawn from the back row to the front.
import ./art/ground { Fades, Terrain, Woods, move_to, outline, x_of, y_of }
import ./art/portrait { Figure }
import ./bubbles { Bubble }
import ./forecast
import ./hand
import ./marks { Ripple, Smoke }
import ./night { Fireflies, Glow, NightPlot }
import ./played
import ./pointer
import ./rules/grid { Spot }
import ./rules/land { Piece }
import ./shown
import ./words

live land = shown.land

// The part of the picture to show, with room for roofs above the map and cliffs below it.
fn frame(spots: [Spot]) -> Text {
  (xs, ys) = (spots.map(x_of), spots.map(y_of))
  (left, right) = ((xs.min() else 0) - 56, (xs.max() else 0) + 56)
  (top, bottom) = ((ys.min() else 0) - 76, (ys.max() else 0) + 84)
  "{left} {top} {right - left} {bottom - top}"
}

pub view Board() {
  <svg class="board painted" viewBox={frame(played.spots)} role="group" aria-label="The village">
    <Fades/>
    <Glow/>
    for spot in played.spots {
      <g transform={move_to(spot)}><Terrain spot={spot} ground={@land[spot].ground}/></g>
    }
    for spot in played.spots { <PlotButton spot={spot}/> }
    if pointer.spot is some(spot) {
      <path class="cursor" d={outline} transform={move_to(spot)}/>
    }
    for spot in played.spots { <Occupant spot={spot}/> }
    if shown.is_night {
      <Fireflies spots={played.spots}/>
    } else {
      for spot in played.spots { <PlotName spot={spot}/> }
      for spot in played.spots { <Bubble spot={spot}/> }
    }
    if shown.is_rippling and played.game.turns.last() is some(turn) {
      <Ripple key={turn.spot} turn={turn}/>
    }
    <forecast.Marks/>
  </svg>
}

// Only these take the pointer, so a tall roof never gets in the way of the plot behind it.
view PlotButton(spot: Spot) {
  live is_open = hand.tile is some(tile) and played.game.allows(:place(tile, spot))

  <path
    id="plot-{spot}"
    class="plot"
    class.open={@is_open}
    d={outline}
    transform={move_to(spot)}
    role="button"
    aria-label={words.plot_label(@land[spot], spot, shown.is_night)}
    tabindex={if pointer.tab_stop == spot { 0 } else { -1 }}
    on.pointerenter={pointer.hover(event, spot)}
    on.pointermove={pointer.move(event, spot)}
    on.pointerleave={pointer.leave(event)}
    on.pointerdown={pointer.press(event)}
    on.click={pointer.click(spot)}
    on.focus={pointer.focus(spot)}
    on.blur={pointer.blur(spot)}
    on.keydown={pointer.key_down(event, spot)}
  />
}

// It's drawn over the pieces, since the plots that the journal names are the ones with a piece.
view PlotName(spot: Spot) {
  <text class="plot-name" x={x_of(spot) - 34} y={y_of(spot) + 19} aria-hidden="true">
    {grid.name_of(spot)}
  </text>
}

view Occupant(spot: Spot) {
  plot = @land[spot]
  ghost = forecast.ghost_at(spot)
  is_at_dance = shown.is_night and (plot.has_tanuki() or plot.has_guest())

  <g transform={move_to(spot)} data-spot={grid.name_of(spot)}>
    if plot.ground == :woods { <Woods spot={spot}/> }
    if shown.is_night { <NightPlot plot={plot} spot={spot}/> }
    if not is_at_dance and plot.piece is some(piece) {
      <Standing key={words.plot_name(plot)} piece={piece} is_hidden={ghost is not none}/>
    }
    if ghost is some(piece) { <forecast.Ghost piece={piece}/> }
  </g>
}

// This is drawn afresh whenever the piece changes, which plays its entrance again.
view Standing(piece: Piece, is_hidden: Bool) {
  <g class.outgoing={is_hidden} transform="translate(0 18)">
    <ellipse class="shadow" cy="2" rx="36" ry="10"/>
    <g class="entrance"><Figure piece={piece} is_pleased={shown.is_guest_pleased}/></g>
    if piece is :tanuki(_) { <Smoke/> }
  </g>
}
