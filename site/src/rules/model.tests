// Compares turns and whole games with a slow model, which shares no geometry, needs or voting with
// the rules.
import json
import random
import ./forms { Form, Shape }
import ./fox { fox_moves }
import ./game { Game, Move }
import ./guests { Visit }
import ./land { Land, Tile, read_map }
import ./needs { total_joy }
import ./play { Setup }
import ./progress { Progress }
import ./saves { three_games }
import ./tales { Tale }
import ./valley
import ./village { Village }

data Cell {
  spot: Int,
  x: Int,
  y: Int,
  is_stream: Bool,
  is_tanuki: Bool = false,
  forms: List<Form> = [],
  // Only a guest seeks anything.
  seeks: List<Form> = [],
}

fn steps_between(a: Cell, b: Cell) -> Int {
  // These are a hexagon's cube coordinates.
  (q, r) = ((a.x - b.x - (a.y - b.y)) / 2, a.y - b.y)
  (q.abs() + r.abs() + (q + r).abs()) / 2
}

fn around(cells: [Cell], cell: Cell) -> List<Cell> {
  cells.filter(other => steps_between(cell, other) == 1)
}

fn model_needs(cells: [Cell], cell: Cell) -> List<Form> {
  if not cell.seeks.is_empty() { return cell.seeks }
  var crossing = List<Form>()
  if around(cells, cell).any(other => other.is_stream) { crossing.push(:bridge) }
  match cell.forms {
    [:house] => crossing + [Form.kettle, Form.well, Form.shrine]
    [:kettle] => crossing + [Form.well, Form.house, Form.lantern]
    [:shrine] => crossing + [Form.house, Form.lantern]
    [:bridge] => [Form.lantern]
    else => []
  }
}

fn model_shape(cells: [Cell], tanuki: Cell) -> List<Form> {
  var tally = Map<Form, Int>()
  for neighbor in around(cells, tanuki) {
    for need in model_needs(cells, neighbor) {
      if around(cells, neighbor).any(other => other.spot != tanuki.spot and other.forms == [need]) {
        continue
      }

      tally.get_or_insert(need, 0) += 1
      break
    }
  }

  most = tally.values().max() else return tanuki.forms
  Form.all.filter(form => tally.get(form) == most)
}

fn model_put(edit cell: Cell, tile: Tile) {
  match tile {
    :building(form) => cell.forms = [form]
    :tanuki => cell.is_tanuki = true
    :guest(guest) => cell.seeks = [Form.house, :kettle, :well, :bridge, :lantern, :shrine].filter(
      form => form == guest.seeks.first or form == guest.seeks.second
    )
  }
}

fn model_turn(edit cells: List<Cell>, at: Int) -> List<(Int, Shape)> {
  var changes = List<(Int, Shape)>()
  for ring in 0..=10 {
    for i in 0..cells.size {
      if not cells[i].is_tanuki or steps_between(cells[at], cells[i]) != ring { continue }
      shape = model_shape(cells, cells[i])
      if shape != cells[i].forms { changes.push((cells[i].spot, shape)) }
      cells[i].forms = shape
    }
  }

  changes
}

fn model_joy(cells: [Cell]) -> Int {
  cells.sum(cell => model_needs(cells, cell).sum(need => {
    helpers = around(cells, cell).filter(other => other.forms.has(need))
    if helpers.any(other => other.forms.size == 1) { 3 } else { min(helpers.size, 1) }
  }))
}

fn model_visit(cells: [Cell]) -> Visit {
  guest = cells.first_where(cell => not cell.seeks.is_empty()) else return :passed_by
  if around(cells, guest).any(other => other.forms == guest.seeks) {
    :pleased
  } else {
    :disappointed
  }
}

// The map is small, so that pieces are often neighbors.
const glade = " . . . ~\n. . . ~\n . . . ~\n. . . ."

fn glade_cells() -> List<Cell> {
  var cells = List<Cell>()
  for y, line in glade.lines() {
    for x, letter in line.bytes {
      if letter != ' ' {
        cells.push(Cell { spot: y * 8 + x / 2, x, y, is_stream: letter == '~' })
      }
    }
  }

  cells
}

type GladeIndex = Int where 0 <= it < 16

test "every turn agrees with a slow model" (moves: List<(Tile, GladeIndex)>) {
  var village = Village(read_map(glade)), cells = glade_cells()
  for (tile, at) in moves {
    changes = village.place(tile, cells[at].spot) catch _ { continue }
    model_put(edit cells[at], tile)
    expect changes.map(change => (Int(change.spot), change.to)) == model_turn(edit cells, at)
    expect total_joy(village.land) == model_joy(cells)
  }
}

fn cells_of(land: Land) -> List<Cell> {
  var cells = List<Cell>()
  for spot, plot in land {
    if plot.ground == :sky { continue }
    y = spot / 8
    x = spot % 8 * 2 + if y % 2 == 0 { 1 } else { 0 }
    var cell = Cell { spot, x, y, is_stream: plot.ground == :stream }
    match plot.piece {
      some(:building(form)) => cell.forms = [form]
      some(:tanuki(shape)) => (cell.is_tanuki, cell.forms) = (true, shape)
      some(:guest(guest)) => model_put(edit cell, :guest(guest))
      none => {}
    }

    cells.push(cell)
  }

  cells
}

// Plays the moves in both the game and the model, and compares the whole map after each one.
fn compare_game(take game: Game, moves: [Move]) {
  var cells = cells_of(game.village.land), score = 0, visits = List<Visit>()
  for move in moves {
    joy_before = model_joy(cells)
    expect game.play(move)
    if move == :dawn {
      for edit cell in cells { cell.seeks = [] }
    }

    if move is :place(tile, spot) {
      at = cells.find_where(cell => cell.spot == spot) else panic("a tile went in the sky")
      var left_empty = copy cells
      imagined = model_turn(edit left_empty, at)
      model_put(edit cells[at], tile)
      changes = model_turn(edit cells, at)
      turn = game.turns.last() else panic("the turn wasn't recorded")
      expect turn.changes.map(change => (Int(change.spot), change.to)) == changes
      expect turn.joy_gained == model_joy(cells) - joy_before
      expect turn.anyway.map(change => (Int(change.spot), change.to))
        == changes.filter(change => imagined.has(change))
      own = changes.count(change => not imagined.has(change))
      if own > 1 { score += 5 * (own - 1) }
    }

    if game.is_night { score += model_joy(cells) }
    if game.is_night and not game.guests.is_empty() {
      visits.push(model_visit(cells))
      if visits.last() == Visit.pleased { score += 30 }
    }

    expect cells_of(game.village.land) == cells and game.visits == visits
    expect game.score() == score
  }
}

// Moves that go on until the game is over or the map is full. Tanuki are favored, for the ripples.
fn random_moves(take game: Game, seed: Int) -> List<Move> {
  var rng = random.new(seed), moves = List<Move>()
  while not game.is_over() {
    tiles = game.choices().filter(tile => not game.village.spots_for(tile).is_empty())
    move = if game.is_night {
      Move.dawn
    } else if game.allows(:dusk) and rng.chance(0.1) {
      Move.dusk
    } else {
      any_tile = rng.choice(tiles) else break
      tile = if tiles.has(:tanuki) and rng.chance(0.5) { Tile.tanuki } else { any_tile }
      Move.place(tile, rng.choice(game.village.spots_for(tile)) else panic("the tile had room"))
    }

    expect game.play(move)
    moves.push(move)
  }

  moves
}

test "a whole festival agrees with the slow model" (number: u16, seed: u32) {
  set_time_limit(120s)
  game = valley.festival(number)
  compare_game(game, random_moves(game, seed))
}

test "a festival whose guests all pass by is the one that it would be without them" (
  number: u16,
  seed: u32,
) {
  set_time_limit(120s)
  var game = valley.festival(number)
  var plain = Game(game.village.land, game.supply)
  for move in random_moves(plain, seed) {
    expect game.play(move) and plain.play(move)
    expect (game.village, game.hand, game.turns) == (plain.village, plain.hand, plain.turns)
    expect (game.is_night, game.score()) == (plain.is_night, plain.score())
  }

  expect game.is_over()
}

// A random game seldom pleases a guest, and she often does.
test "the fox's festivals agree with the slow model" {
  number = each(1..16)
  compare_game(valley.festival(number), fox_moves(number))
}

test "a valley that's built on until it's full agrees with the slow model" (
  number: u16,
  seed: u32,
) {
  set_time_limit(120s)
  game = valley.sandbox(number)
  moves = random_moves(game, seed)
  expect moves.count(move => move is :place(_, _)) == 39
  compare_game(game, moves)
}

test "a festival's village that's carried over and built on agrees with the slow model" (
  number: u16,
  seed: u32,
) {
  set_time_limit(120s)
  var festival = valley.festival(number)
  moves = random_moves(festival, seed)
  for move in moves { expect festival.play(move) }
  game = Setup.carried(number, moves).start()
  expect cells_of(game.village.land)
    == cells_of(festival.village.land).map(cell => Cell { ..cell, seeks: [] })
  compare_game(game, random_moves(game, seed))
}

test "every tale agrees with the slow model" (tale: Tale, seed: u32) {
  compare_game(tale.start(), random_moves(tale.start(), seed))
}

// These have a ripple of 14 and three-way hybrids, which random games can't be counted on for.
test "the saved games agree with the slow model" {
  progress = json.decode<Progress>(three_games)
  for play in progress.shelf + [progress.current] { compare_game(play.setup.start(), play.moves) }
}
