// The map, drawn from the back row to the front.
import ./art/buildings { Building }
import ./art/ground { Fades, Terrain, Woods, move_to, x_of, y_of }
import ./art/tanuki { Tanuki }
import ./rules/grid { Spot }
import ./rules/land { Land, Piece }

// The part of the picture to show, with room for roofs above the map and cliffs below it.
fn frame(spots: [Spot]) -> Text {
  (xs, ys) = (spots.map(x_of), spots.map(y_of))
  (left, right) = ((xs.min() else 0) - 56, (xs.max() else 0) + 56)
  (top, bottom) = ((ys.min() else 0) - 76, (ys.max() else 0) + 84)
  "{left} {top} {right - left} {bottom - top}"
}

pub view Board(land: Land) {
  live spots = grid.all_spots.filter(spot => land[spot].ground != :sky)

  <svg class="board painted" viewBox={frame(@spots)} role="group" aria-label="The village">
    <Fades/>
    for spot in @spots {
      <g transform={move_to(spot)}><Terrain spot={spot} ground={land[spot].ground}/></g>
    }
    for spot in @spots {
      <g transform={move_to(spot)}>
        if land[spot].ground == :woods { <Woods spot={spot}/> }
        if land[spot].piece is some(piece) { <Standing piece={piece}/> }
      </g>
    }
  </svg>
}

view Standing(piece: Piece) {
  <g transform="translate(0 16)">
    <ellipse class="shadow" cy="2" rx="36" ry="10"/>
    match piece {
      :building(form) => <Building form={form}/>
      :tanuki(shape) => <Tanuki shape={shape}/>
    }
  </g>
}
