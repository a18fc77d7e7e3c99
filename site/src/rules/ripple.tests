// Compares whole turns with a slow model, which shares no geometry, needs or voting with the rules.
import ./forms { Form }
import ./land { Tile, read_map }
import ./needs { total_joy }
import ./village { Village }

data Cell {
  spot: Int,
  x: Int,
  y: Int,
  is_stream: Bool,
  is_tanuki: Bool = false,
  forms: List<Form> = [],
}

fn steps_between(a: Cell, b: Cell) -> Int {
  // These are a hexagon's cube coordinates.
  (q, r) = ((a.x - b.x - (a.y - b.y)) / 2, a.y - b.y)
  (q.abs() + r.abs() + (q + r).abs()) / 2
}

fn around(cells: [Cell], cell: Cell) -> List<Cell> {
  cells.filter(other => steps_between(cell, other) == 1)
}

fn model_needs(cells: [Cell], cell: Cell) -> List<Form> {
  var crossing = List<Form>()
  if around(cells, cell).any(other => other.is_stream) { crossing.push(:bridge) }
  match cell.forms {
    [:house] => crossing + [Form.kettle, Form.well, Form.shrine]
    [:kettle] => crossing + [Form.well, Form.house, Form.lantern]
    [:shrine] => crossing + [Form.house, Form.lantern]
    [:bridge] => [Form.lantern]
    else => []
  }
}

fn model_shape(cells: [Cell], tanuki: Cell) -> List<Form> {
  var tally = Map<Form, Int>()
  for neighbor in around(cells, tanuki) {
    for need in model_needs(cells, neighbor) {
      if around(cells, neighbor).any(other => other.spot != tanuki.spot and other.forms == [need]) {
        continue
      }

      tally.get_or_insert(need, 0) += 1
      break
    }
  }

  most = tally.values().max() else return tanuki.forms
  Form.all.filter(form => tally.get(form) == most)
}

fn model_turn(edit cells: List<Cell>, at: Int) -> List<(Int, Shape)> {
  var changes = List<(Int, Shape)>()
  for ring in 0..10 {
    for i in 0..cells.size {
      if not cells[i].is_tanuki or steps_between(cells[at], cells[i]) != ring { continue }
      shape = model_shape(cells, cells[i])
      if shape != cells[i].forms { changes.push((cells[i].spot, shape)) }
      cells[i].forms = shape
    }
  }

  changes
}

fn model_joy(cells: [Cell]) -> Int {
  cells.sum(cell => model_needs(cells, cell).sum(need => {
    helpers = around(cells, cell).filter(other => other.forms.has(need))
    if helpers.any(other => other.forms.size == 1) { 3 } else { min(helpers.size, 1) }
  }))
}

// The map is small, so that pieces are often neighbors.
const glade = " . . . ~\n. . . ~\n . . . ~\n. . . ."

fn glade_cells() -> List<Cell> {
  var cells = List<Cell>()
  for y, line in glade.lines() {
    for x, letter in line.bytes {
      if letter != ' ' {
        cells.push(Cell { spot: y * 8 + x / 2, x, y, is_stream: letter == '~' })
      }
    }
  }

  cells
}

type GladeIndex = Int where 0 <= it < 16

test "every turn agrees with a slow model" (moves: List<(Tile, GladeIndex)>) {
  var village = Village(read_map(glade)), cells = glade_cells()
  for (tile, at) in moves {
    changes = village.place(tile, cells[at].spot) catch _ { continue }
    match tile {
      :building(form) => cells[at].forms = [form]
      :tanuki => cells[at].is_tanuki = true
    }

    expect changes.map(change => (Int(change.spot), change.to)) == model_turn(edit cells, at)
    expect total_joy(village.land) == model_joy(cells)
  }
}
