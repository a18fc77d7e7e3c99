// Everything that's kept from one visit to the next.
import json { Json }
import ./game { Game, Move }
import ./hybrids { Hybrid, hybrid_of }
import ./play { Play, Setup }
import ./ripple { Change }
import ./tales { Tale }

pub table Mode | label: Str {
  tales        | "Tales"
  festival     | "Festival"
  sandbox      | "Free build"
}

pub table mode_of(setup: Setup) -> Mode {
  :tale(_)       => :tales
  :festival(_)   => :festival
  :sandbox(_)    => :sandbox
  :carried(_, _) => :sandbox
}

table first_setup(mode: Mode) -> Setup {
  :tales    => :tale(:tea)
  :festival => :festival(1)
  :sandbox  => :sandbox(1)
}

pub data Progress {
  current: Play = Play { setup: :tale(:tea) },
  // The games of the other modes wait here.
  shelf: List<Play> = [],
  tales_won: List<Tale> = [],
  // These are keyed by the valley's number.
  best_scores: Map<Int, Int> = Map(),
  album: List<Hybrid> = [],
}

pub Progress is Json

// No mode has two different games. That's so at first and of any save that's opened, and playing
// keeps it so.
pub fn has_one_game_a_mode(progress: Progress) -> Bool {
  shelf = progress.shelf
  shelf.all(play => mode_of(play.setup) != mode_of(progress.current.setup))
    and shelf.all(a => shelf.all(b => mode_of(a.setup) != mode_of(b.setup) or a == b))
}

// The page counts the hybrids that have been made by the album's size.
pub spec fn has_no_repeats(album: [Hybrid]) -> Bool {
  every later in 0..album.size {
    every earlier in 0..later { album[earlier] != album[later] }
  }
}

claim has_one_game_a_mode(Progress {})

// No tale's win or hybrid has been lost, and no best score has gone down.
spec fn keeps_honors(before: Progress, after: Progress) -> Bool {
  (every tale in before.tales_won { after.tales_won.has(tale) })
    and (every hybrid in before.album { after.album.has(hybrid) })
    and every number, best in before.best_scores {
      after.best_scores.get(number) is some(now) and now >= best
    }
}

// Nothing has been lost, and nothing has been given that wasn't played for.
spec fn has_same_honors(before: Progress, after: Progress) -> Bool {
  after.tales_won == before.tales_won
    and after.album == before.album
    and identical(after.best_scores, before.best_scores)
}

pub fn Progress.shelved(self, mode: Mode) -> Play? {
  @shelf.first_where(play => mode_of(play.setup) == mode)
}

pub fn Progress.switch_to(edit self, mode: Mode) {
  claim mode_of(@current.setup) == mode

  // Looking at another mode never costs you the game that you were playing.
  claim @current == old @current or @shelf.has(old @current)

  // Nor any other, and you come back to each one as you left it.
  claim every play in old @shelf { mode_of(play.setup) == mode or @shelf.has(play) }
  claim if has_one_game_a_mode(old self) {
    has_one_game_a_mode(self) and every play in old @shelf {
      if mode_of(play.setup) == mode { @current == play }
    }
  }

  claim has_same_honors(old self, self)

  if mode_of(@current.setup) == mode { return }
  waiting = @shelved(mode) else Play { setup: first_setup(mode) }
  @shelf.retain(play => mode_of(play.setup) != mode)
  @shelf.push(replace(edit @current, waiting))
}

// Begins a new game, in place of the one that its mode had.
pub fn Progress.start(edit self, setup: Setup) {
  claim @current.setup == setup and @current.moves.is_empty()
  claim every play in old @shelf + [old @current] {
    mode_of(play.setup) == mode_of(setup) or @shelf.has(play)
  }

  claim if has_one_game_a_mode(old self) { has_one_game_a_mode(self) }
  claim has_same_honors(old self, self)

  @switch_to(mode_of(setup))
  @current = Play { setup }
}

// Begins a new game in place of the one that the player saw. Does nothing if that's no longer the
// open game, since another tab may have built a village that nobody has been asked about.
pub fn Progress.start_instead_of(edit self, seen: Play, setup: Setup) {
  claim if old @current == seen {
    @current.setup == setup and @current.moves.is_empty()
  } else {
    identical(self, old self)
  }

  // It costs no village but the one that was seen, and nothing that has been earned.
  claim if has_one_game_a_mode(old self) and mode_of(setup) == mode_of(seen.setup) {
    every play in old @shelf + [old @current] {
      play == seen or play == @current or @shelf.has(play)
    }
  }

  claim if has_one_game_a_mode(old self) { has_one_game_a_mode(self) }
  claim has_same_honors(old self, self)

  if @current == seen { @start(setup) }
}

// Carries the finished festival that the player saw over to free build, in place of the game that
// was there when they were asked. Does nothing if another tab has changed either one since.
pub fn Progress.keep_building(edit self, seen: Play, replaced: Play?) {
  spec is_as_seen = old @current == seen and (old self).shelved(:sandbox) == replaced
  claim if is_as_seen and seen.setup is :festival(number) and seen.game().is_over() {
    @current == Play { setup: :carried(number, seen.moves) } and @shelf.has(seen)
  } else {
    identical(self, old self)
  }

  // It costs no village but the one that was asked about, and nothing that has been earned.
  claim if has_one_game_a_mode(old self) {
    has_one_game_a_mode(self) and every play in old @shelf + [old @current] {
      play == replaced or play == @current or @shelf.has(play)
    }
  }

  claim has_same_honors(old self, self)

  if @current == seen and @shelved(:sandbox) == replaced and seen.sequel() is some(setup) {
    @start(setup)
  }
}

// Each valley that has a best score, and that score, in order of number.
pub fn Progress.bests_in_order(self) -> List<(Int, Int)> {
  claim result.size == @best_scores.size
  claim every number, best in @best_scores { result.has((number, best)) }
  claim every at in 1..result.size { result[at - 1].0 <= result[at].0 }

  @best_scores.map((number, best) => (number, best)).sorted_by(((number, _)) => number)
}

// Returns false if the move isn't allowed.
pub fn Progress.make(edit self, move: Move) -> Bool {
  claim result == (old self).current.game().allows(move)
  claim if result {
    @current.moves == old @current.moves + [move]
  } else {
    identical(self, old self)
  }

  claim @current.setup == old @current.setup and @shelf == old @shelf
  claim keeps_honors(old self, self)
  claim if has_one_game_a_mode(old self) { has_one_game_a_mode(self) }
  claim if has_no_repeats(old @album) { has_no_repeats(@album) }

  // However much is built on a festival's village, it's never scored.
  claim if mode_of(@current.setup) == :sandbox { identical(@best_scores, old @best_scores) }
  claim if (old self).current.game().after(move) is some(next) { is_credited(next, old self, self) }

  game = @current.make(move) else return false
  @honor(game)
  true
}

spec fn makes(changes: [Change], hybrid: Hybrid) -> Bool {
  any change in changes { hybrid_of(change.to) == hybrid }
}

// The honors are those from before, and what this game has earned, and no others.
spec fn is_credited(game: Game, before: Progress, after: Progress) -> Bool {
  setup = before.current.setup
  seen = game.turns.flat_map(turn => turn.changes)
  (every tale: Tale {
    after.tales_won.has(tale)
      == (before.tales_won.has(tale) or (setup == :tale(tale) and tale.is_won(game)))
  })
    and (every hybrid: Hybrid {
      after.album.has(hybrid) == (before.album.has(hybrid) or makes(seen, hybrid))
    })
    and every number: Int {
      after.best_scores.get(number)
        == if setup == :festival(number) and game.is_over() {
          some(max(game.score(), before.best_scores.get(number) else 0))
        } else {
          before.best_scores.get(number)
        }
    }
}

// What has been earned stays earned, even after an Undo.
fn Progress.honor(edit self, game: Game) {
  claim is_credited(game, old self, self)
  claim if has_no_repeats(old @album) { has_no_repeats(@album) }

  spec seen = game.turns.flat_map(turn => turn.changes)
  for at, change in game.turns.flat_map(turn => turn.changes) {
    invariant every hybrid: Hybrid {
      @album.has(hybrid) == (old @album.has(hybrid) or makes(seen[..at], hybrid))
    }

    invariant if has_no_repeats(old @album) { has_no_repeats(@album) }

    if hybrid_of(change.to) is some(hybrid) and not @album.has(hybrid) { @album.push(hybrid) }
  }

  match @current.setup {
    :tale(tale) => if tale.is_won(game) and not @tales_won.has(tale) { @tales_won.push(tale) }
    :festival(number) => if game.is_over() {
      @best_scores[number] = max(game.score(), @best_scores.get(number) else 0)
    }
    :sandbox(_) | :carried(_, _) => {}
  }
}
