// A game is kept as its start and a list of moves, which is small to save and easy to take back.
import json { Json }
import ./game { Game, Move, is_morning_after }
import ./grid { Spot }
import ./land { Tile }
import ./tales { Tale }
import ./valley

// A village that's carried over to free build has its valley's number and its own copy of the
// festival's moves, which neither Undo nor any later festival can reach.
pub type Setup = tale(Tale) | festival(Int) | sandbox(Int) | carried(Int, List<Move>)
pub Setup is Json

pub data Play { setup: Setup, moves: List<Move> = [] }

pub fn Setup.start(self) -> Game {
  match self {
    :tale(tale) => tale.start()
    :festival(number) => valley.festival(number)
    :sandbox(number) => valley.sandbox(number)
    :carried(number, moves) => replay(valley.festival(number), moves).carried_over()
  }
}

// The game after these moves, leaving out any that isn't allowed when its time comes.
spec fn replayed(start: Game, moves: [Move]) -> Game {
  move = moves.last() else return start
  before = replayed(start, moves[..moves.size - 1])
  before.after(move) else before
}

spec fn tiles_in(moves: [Move]) -> Int { moves.count(move => move is :place(_, _)) }

// Every move is checked again, so a list that someone has edited can't break a rule.
fn replay(take game: Game, moves: [Move]) -> Game {
  claim result == replayed(old game, moves)

  for at, move in moves {
    invariant game == replayed(old game, moves[..at])

    _ = game.play(move)
  }

  game
}

pub fn Play.game(self) -> Game {
  claim result == replayed(@setup.start(), @moves)

  replay(@setup.start(), @moves)
}

// Returns the game after the move, or none if the move isn't allowed.
pub fn Play.make(edit self, move: Move) -> Game? {
  claim result == (old self).game().after(move)
  claim if result is none {
    identical(self, old self)
  } else {
    identical(self, Play { setup: old @setup, moves: old @moves + [move] })
  }

  // What's saved replays to the game that you saw.
  claim if result is some(game) and @game() returns again { again == game }

  next = try @game().after(move)
  @moves.push(move)
  next
}

pub fn Play.can_undo(self) -> Bool {
  claim result == (tiles_in(@moves) > 0)

  @moves.any(move => move is :place(_, _))
}

// Whether it holds any of the player's tiles, which a village that's carried over does at once.
pub fn Play.has_village(self) -> Bool { @can_undo() or @setup is :carried(_, _) }

// What building on would start from, or none if this isn't a finished festival.
pub fn Play.sequel(self) -> Setup? {
  claim (result is not none) == (@setup is :festival(_) and @game().is_over())
  claim if result is some(next) and @setup is :festival(number) { next == :carried(number, @moves) }

  // What's saved replays to the village that you saw.
  claim if result is some(next) and Play { setup: next }.game() returns carried {
    is_morning_after(@game(), carried)
  }

  :festival(number) = @setup else return none
  if @game().is_over() { Setup.carried(number, @moves) } else { none }
}

// Takes back the latest tile, and any dusk or dawn that has come since.
pub fn Play.undo(edit self) {
  claim @setup == old @setup
  claim if tiles_in(old @moves) == 0 { identical(self, old self) }
  claim every at, move in old @moves {
    if move is :place(_, _) and tiles_in((old @moves)[at + 1..]) == 0 {
      @moves == (old @moves)[..at]
    }
  }

  // It never costs you more than one tile.
  claim tiles_in(@moves) == max(0, tiles_in(old @moves) - 1)

  at = @moves.find_last_where(move => move is :place(_, _)) else return
  @moves.truncate(at)
}

// Whatever dusks and dawns have followed a tile, Undo gives back the very game that it was placed
// in. The page doesn't call this, since it's here for its claim.
pub fn undo_restores_the_game(play: Play, tile: Tile, spot: Spot, since: [Move]) -> Bool {
  claim result

  var later = copy play
  if later.make(:place(tile, spot)) is none { return true }
  for move in since {
    // The old moves are still there, then comes the tile, and no other tile follows it.
    invariant later.moves.size > play.moves.size and later.moves[..play.moves.size] == play.moves
    invariant later.moves[play.moves.size] is :place(_, _)
    invariant tiles_in(later.moves[play.moves.size + 1..]) == 0

    if move is :dusk | :dawn { _ = later.make(move) }
  }

  later.undo()
  later == play and later.game() == play.game()
}
