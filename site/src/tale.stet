// The tales: small puzzles with a goal each.
import ./banner { Banner }
import ./played
import ./rules/needs { total_joy }
import ./rules/tales { Tale }
import ./save
import ./session
import ./shown
import ./words

fn open(tale: Tale) {
  session.start(:tale(tale))
  show_from_top()
}

// On a phone the tales' numbers are under the map, and a tale's title and goal are above it.
pub fn show_from_top() { Window.scroll("html", 0, 0) }

pub view Story(tale: Tale) {
  live puzzle = tale.puzzle()

  <section class="note story tale">
    <div class="note aim">
      <p class="eyebrow">"Tale {tale.number()} of {Tale.all.size}"</p>
      <h2>{@puzzle.title}</h2>
      <p class="goal">
        <b>{words.goal_told(@puzzle.goal)}</b>
        if @puzzle.goal is :joy(_) { <small>"Now {total_joy(shown.land)}"</small> }
      </p>
    </div>
    <div class="note lore">
      <p>{@puzzle.story}</p>
      <details key={tale.name}><summary>"Hint"</summary><p>{@puzzle.hint}</p></details>
      <nav class="chapters" aria-label="Tales">
        for other in Tale.all { <Chapter tale={other} is_open={other == tale}/> }
      </nav>
    </div>
  </section>
}

view Chapter(tale: Tale, is_open: Bool) {
  live is_won = save.progress.tales_won.has(tale)

  <button
    class="plain"
    class.won={@is_won}
    aria-current={is_open}
    aria-label="Tale {tale.number()}{if @is_won { ", won" } else { "" }}"
    data-tip={tale.puzzle().title}
    on.click={open(tale)}
  >
    {tale.number()}
  </button>
}

pub view Nightfall(tale: Tale) {
  if tale.is_won(played.game) {
    <Banner title="Pon poko pon! You did it." detail={words.dance_told(shown.land)}>
      if tale.next() is some(next) {
        <button class="primary" autofocus on.click={open(next)}>"Next tale"</button>
      } else {
        <button class="primary" autofocus on.click={session.switch_to(:festival)}>
          "On to the festival"
        </button>
      }
    </Banner>
  } else {
    <Banner title="Not quite." detail={words.shortfall(tale.puzzle().goal, played.game)}>
      <button class="primary" autofocus on.click={open(tale)}>"Try again"</button>
    </Banner>
  }
}
