// The tales are small puzzles, each one day long, that teach the rules one at a time.
import json { Json }
import ./forms { Shape }
import ./game { Game }
import ./grid
import ./land { Land, Tile, read_map }
import ./ripple

pub type Goal = joy(Int) | hybrid(Shape) | ripple(Int)

pub data Puzzle { title: Text, story: Text, hint: Text, goal: Goal, tiles: List<Tile>, map: Text }

pub type Tale = tea | halves | vote | real_thing | relay | muddle | uproar | feast
pub Tale is Json

pub fn Tale.number(self) -> Int { Int(self) + 1 }

pub fn Tale.next(self) -> Tale? { Tale.all.get(Int(self) + 1) }

// The tanuki that live there already have listened to their neighbors before the tale begins.
pub fn Tale.start(self) -> Game {
  puzzle = @puzzle()
  var land: Land = read_map(puzzle.map)
  _ = ripple.spread(edit land, grid.middle)
  Game(land, :carts([puzzle.tiles]))
}

// A goal is judged on the village as it is at nightfall, though a ripple may come on any turn.
pub fn Goal.is_met(self, game: Game) -> Bool {
  match self {
    :joy(least) => game.joy() >= least
    :hybrid(shape) =>
      game.village.land.any(plot => plot.piece is some(:tanuki(found)) and found == shape)
    :ripple(least) => game.longest_ripple() >= least
  }
}

pub fn Tale.is_won(self, game: Game) -> Bool { game.is_over() and @puzzle().goal.is_met(game) }

pub fn Tale.puzzle(self) -> Puzzle {
  match self {
    :tea => Puzzle {
      title: "Tea for Two",
      story: "Two houses are pining for tea, and there's no kettle for miles. Luckily, a tanuki turns into whatever its neighbors ask for. Put it where both can reach it.",
      hint: "Only one plot touches both houses.",
      goal: :joy(12),
      tiles: [:tanuki],
      map: """
        -
        -   ^ . . . ~
        -  ^ . . . ~ T
        - . H . H ^ B .
        -  . . . . ~ ^
        -   . . ^ ~
        """,
    }
    :halves => Puzzle {
      title: "Half and Half",
      story: "A house by the stream wants a crossing more than it wants tea. When the votes are tied, a tanuki gets stuck halfway and does both jobs badly. This you have to see.",
      hint: "Find a plot with one vote for a kettle, one for a footbridge, and no others.",
      goal: :hybrid([:kettle, :bridge]),
      tiles: [:tanuki],
      map: """
        -
        -   ^ H . ~ ^
        -  . . . ~ . .
        - H . H ~ . H .
        -  . . . ~ . ^
        -   ^ . . ~
        """,
    }
    :vote => Puzzle {
      title: "The Casting Vote",
      story: "Poor thing. A need that's met brings 3 joy, but a hybrid's best effort brings only 1. One more neighbor would settle the argument.",
      hint: "A house that's away from the stream votes for a kettle, and it's happier still beside a well.",
      goal: :joy(18),
      tiles: [:building(:house)],
      map: """
        -
        -   ^ . ~ . ^
        -  . . . ~ . .
        - ^ H T H ~ . .
        -  W . . ~ . ^
        -   . ^ . ~
        """,
    }
    :real_thing => Puzzle {
      title: "The Real Thing",
      story: "Nobody asks a tanuki for what they already have. Build a real kettle, which will never be anything else, and the tanuki is free to take a new job.",
      hint: "Put the kettle where it reaches both houses, and they'll ask for something else.",
      goal: :joy(15),
      tiles: [:building(:kettle)],
      map: """
        -
        -   . . ^ ~
        -  ^ . . . ~ ^
        - . T H . . ~ .
        -  . H . . ~ .
        -   . . ^ ~
        """,
    }
    :relay => Puzzle {
      title: "Pass It On",
      story: "A tanuki in disguise lives the part, and has wishes of its own. After each new tile, every tanuki gets one chance to change, starting with the nearest.",
      hint: "A shrine wants a house, a house wants a kettle, and a kettle wants a well. Try the end of the line that's farthest from the stream.",
      goal: :ripple(3),
      tiles: [:building(:shrine)],
      map: """
        -
        -   ^ . . ~ ^
        -  . . . T ~ .
        - . T T T . ~ .
        -  . . . . ~ ^
        -   ^ . . ~
        """,
    }
    :muddle => Puzzle {
      title: "A Proper Muddle",
      story: "A tie can run three ways. The village children have heard of a tanuki that was once a kettle, a well and a lantern all at once, and they don't believe a word of it.",
      hint: "A house asks for a kettle, a kettle asks for a well, and a footbridge asks for a lantern. Keep the house away from both the kettle and the stream.",
      goal: :hybrid([:kettle, :well, :lantern]),
      tiles: [:tanuki, :building(:house), :building(:bridge)],
      map: """
        -
        -   ^ . . ~ ^
        -  . . . ~ . .
        - ^ . . ~ . . .
        -  . K . ~ . ^
        -   ^ . . ~
        """,
    }
    :uproar => Puzzle {
      title: "Uproar",
      story: "The whole clan has come down from the woods, and the villagers are hoping for a show. Set the stage with one tile, and set it off with the other.",
      hint: "A tanuki in the stream can carry a ripple from one bank to the other. Place it first, and keep the shrine for last.",
      goal: :ripple(6),
      tiles: [:tanuki, :building(:shrine)],
      map: """
        -
        -   ^ T . ~ .
        -  T . T ~ T ^
        - . T . T ~ . ^
        -  ^ . T ~ T .
        -   . T . ~ ^
        """,
    }
    :feast => Puzzle {
      title: "Bunbuku's Feast",
      story: "Bunbuku, the most famous teakettle of all, is coming to tonight's dance. Show him the happiest village on the mountain.",
      hint: "The plots between the houses serve several at once. Put the well on one of those, and leave the tea to the tanuki.",
      goal: :joy(36),
      tiles: [:tanuki, :tanuki, :tanuki, :building(:well)],
      map: """
        -
        -   ^ H . ~ ^
        -  H . . ~ H ^
        - ^ . S . ~ . ^
        -  H . H ~ . ^
        -   ^ ^ ^ ~
        """,
    }
  }
}
