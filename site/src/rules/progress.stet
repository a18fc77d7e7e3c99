// Everything that's kept from one visit to the next.
import json { Json }
import ./game { Game, Move }
import ./hybrids { Hybrid, hybrid_of }
import ./play { Play, Setup }
import ./tales { Tale }

pub table Mode | label: Str {
  tales        | "Tales"
  festival     | "Festival"
  sandbox      | "Free build"
}

pub table mode_of(setup: Setup) -> Mode {
  :tale(_)     => :tales
  :festival(_) => :festival
  :sandbox(_)  => :sandbox
}

table first_setup(mode: Mode) -> Setup {
  :tales    => :tale(:tea)
  :festival => :festival(1)
  :sandbox  => :sandbox(1)
}

pub data Progress {
  current: Play = Play { setup: :tale(:tea) },
  // The games of the other modes wait here.
  shelf: List<Play> = [],
  tales_won: List<Tale> = [],
  // These are keyed by the valley's number.
  best_scores: Map<Int, Int> = Map(),
  album: List<Hybrid> = [],
}

pub Progress is Json

pub fn Progress.switch_to(edit self, mode: Mode) {
  claim mode_of(@current.setup) == mode

  // Looking at another mode never costs you the game that you were playing.
  claim @current == old @current or @shelf.has(old @current)

  if mode_of(@current.setup) == mode { return }
  waiting = @shelf.first_where(play => mode_of(play.setup) == mode)
    else Play { setup: first_setup(mode) }
  @shelf.retain(play => mode_of(play.setup) != mode)
  @shelf.push(replace(edit @current, waiting))
}

// Begins a new game, in place of the one that its mode had.
pub fn Progress.start(edit self, setup: Setup) {
  @switch_to(mode_of(setup))
  @current = Play { setup }
}

// Returns false if the move isn't allowed.
pub fn Progress.make(edit self, move: Move) -> Bool {
  game = @current.make(move) else return false
  @honor(game)
  true
}

// What has been earned stays earned, even after an Undo.
fn Progress.honor(edit self, game: Game) {
  for change in game.turns.flat_map(turn => turn.changes) {
    if hybrid_of(change.to) is some(hybrid) and not @album.has(hybrid) { @album.push(hybrid) }
  }

  match @current.setup {
    :tale(tale) => if tale.is_won(game) and not @tales_won.has(tale) { @tales_won.push(tale) }
    :festival(number) => if game.is_over() {
      @best_scores[number] = max(game.score(), @best_scores.get(number) else 0)
    }
    :sandbox(_) => {}
  }
}
