// A game is kept as its start and a list of moves, which is small to save and easy to take back.
import ./game { Game, Move }
import ./tales { Tale }
import ./valley

pub type Setup = tale(Tale) | festival(Int) | sandbox(Int)

pub data Play { setup: Setup, moves: List<Move> = [] }

pub fn Setup.start(self) -> Game {
  match self {
    :tale(tale) => tale.start()
    :festival(number) => valley.festival(number)
    :sandbox(number) => valley.sandbox(number)
  }
}

// Every move is checked again, so a list that someone has edited can't break a rule.
pub fn Play.game(self) -> Game {
  var game = @setup.start()
  for move in @moves { _ = game.play(move) }
  game
}

// Returns the game after the move, or none if the move isn't allowed.
pub fn Play.make(edit self, move: Move) -> Game? {
  next = try @game().after(move)
  @moves.push(move)
  next
}

pub fn Play.can_undo(self) -> Bool { @moves.any(move => move is :place(_, _)) }

// Takes back the latest tile, and any dusk or dawn that has come since.
pub fn Play.undo(edit self) {
  at = @moves.find_last_where(move => move is :place(_, _)) else return
  @moves.truncate(at)
}
