// The ground, and what stands on it.
import ./forms { Form, Shape }
import ./grid
import ./guests { Guest }

// The grid is a rectangle, so the spots that aren't part of a map are sky.
pub type Ground = sky | meadow | stream | woods

// A tile is something to place, and a piece is what it becomes on the map.
pub type Tile = building(Form) | tanuki | guest(Guest)
pub type Piece = building(Form) | tanuki(Shape) | guest(Guest)

pub data Plot { ground: Ground, piece: Piece? = none }

pub type Land = List<Plot> where it.size == grid.spot_count

pub table suits(tile: Tile, ground: Ground) -> Bool {
  :tanuki            | :meadow or :stream => true
  :building(:bridge) | :stream            => true
  :building(:bridge) | _                  => false
  :building(_)       | :meadow            => true
  :guest(_)          | :meadow            => true
  _                  | _                  => false
}

// A real footbridge goes on the stream, other buildings go on meadows, and a tanuki goes on either.
claim every ground: Ground {
  suits(:tanuki, ground) == (ground is :meadow | :stream) and every form: Form {
    suits(:building(form), ground)
      == (ground == if form == :bridge { Ground.stream } else { Ground.meadow })
  }
}

// A guest only sits on a meadow.
claim every ground: Ground {
  every guest: Guest { suits(:guest(guest), ground) == (ground == :meadow) }
}

// A tanuki arrives as itself.
pub fn Tile.piece(self) -> Piece {
  match self {
    :building(form) => :building(form)
    :tanuki => :tanuki([])
    :guest(guest) => :guest(guest)
  }
}

pub fn Plot.accepts(self, tile: Tile) -> Bool { @piece is none and suits(tile, @ground) }

pub fn Plot.has_tanuki(self) -> Bool { @piece is some(:tanuki(_)) }

pub fn Plot.has_guest(self) -> Bool { @piece is some(:guest(_)) }

// What this plot passes for: a building, or a tanuki's disguise. A hybrid or a guest passes for
// nothing.
pub fn Plot.form(self) -> Form? {
  claim every form: Form {
    (result == form) == (@piece == Piece.building(form) or @piece == Piece.tanuki([form]))
  }

  match @piece {
    some(:building(form)) => form
    some(:tanuki([form])) => form
    else => none
  }
}

// Reads a map that's drawn as text, with a line for each row and a letter every two half steps.
// The maps are all in the source, so a mistake in one is a bug.
pub fn read_map(picture: Str) -> Land {
  var land = List.filled(grid.spot_count, Plot { ground: :sky })
  for row, line in picture.lines() {
    for half_steps, letter in line.bytes {
      if letter == ' ' or letter == '-' { continue }
      spot = grid.spot_at(row, half_steps) else panic("a letter is off the grid")
      land[spot] = plot_for(letter) else panic("a letter isn't in the map's key")
    }
  }

  land
}

fn built(form: Form) -> Plot { Plot { ground: :meadow, piece: Piece.building(form) } }

fn plot_for(letter: u8) -> Plot? {
  match letter {
    '.' => Plot { ground: :meadow }
    '~' => Plot { ground: :stream }
    '^' => Plot { ground: :woods }
    'H' => built(:house)
    'K' => built(:kettle)
    'W' => built(:well)
    'L' => built(:lantern)
    'S' => built(:shrine)
    'B' => Plot { ground: :stream, piece: Piece.building(:bridge) }
    'T' => Plot { ground: :meadow, piece: Tile.tanuki.piece() }
    't' => Plot { ground: :stream, piece: Tile.tanuki.piece() }
    else => none
  }
}
