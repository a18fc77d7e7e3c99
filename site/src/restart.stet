// The buttons that give up a village, which ask first if there's anything to lose.
import widgets/dialog
import ./chooser { Chooser }
import ./played
import ./rules/play { Play, Setup }
import ./rules/valley
import ./session
import ./shown

fn new_valley(number: Int) -> Setup {
  if played.mode == :festival { :festival(number) } else { :sandbox(number) }
}

pub view Restart(number: Int) {
  var is_choosing = false

  fn choose(chosen: Int) {
    @is_choosing = false
    if chosen != number { begin(new_valley(chosen)) }
  }

  <div class="restart">
    <button
      class="ghost small"
      disabled={not played.play.can_undo()}
      on.click={begin(played.setup)}
    >
      "Start over"
    </button>
    <button class="ghost small" on.click={begin(new_valley(valley.next_number(number)))}>
      "Another valley"
    </button>
    <button class="ghost small" on.click={@is_choosing = true}>"Choose a valley"</button>
  </div>
  if @is_choosing {
    <Chooser on.choose={choose(value)} on.close={@is_choosing = false}/>
  }
}

// What the player has asked for, with the games that it's about, as they were seen then.
type Request = begin(seen: Play, next: Setup) | keep_building(seen: Play, replaced: Play?)

pub fn begin(next: Setup) { grant(:begin(played.play, next)) }

// Free build holds one village, so the festival's takes the place of any that's there.
pub fn keep_building() {
  grant(:keep_building(played.play, played.shelved_free_build))
}

data Question { title: Text, detail: Text, accept: Text }

// There's no question if nothing would be lost.
fn question_for(request: Request) -> Question? {
  match request {
    :begin(seen, _) if seen.has_village() and not shown.is_over => Question {
      title: "Leave this village?",
      detail: "What you've built here won't be kept.",
      accept: "Leave it",
    }
    :keep_building(seen, some(other))
      if other.has_village() and not is_unchanged_copy(other, seen) => Question {
        title: "Replace your village in Free build?",
        detail: "This one would take its place, and what you've built there won't be kept.",
        accept: "Replace it",
      }
    else => none
  }
}

fn is_unchanged_copy(free_build: Play, festival: Play) -> Bool {
  festival.sequel() == free_build.setup and not free_build.can_undo()
}

var asked_about: Request? = none
pub live is_asking_to_leave = @asked_about is some(:begin(_, _))

action grant(request: Request) {
  skip if running

  if question_for(request) is some(question) {
    @asked_about = request
    is_sure = await dialog.confirm(
      question.title,
      detail: question.detail,
      accept: question.accept,
      decline: "Stay",
      is_destructive: true,
    )
    @asked_about = none
    if not is_sure { return }
  }

  match request {
    :begin(seen, next) => session.start_instead_of(seen, next)
    :keep_building(seen, replaced) => session.keep_building(seen, replaced)
  }
}

// The question is about the games as they were, so it's withdrawn if another tab changes one.
task withdraw_question {
  run while @asked_about is some(request) and is_outdated(request)

  grant.stop()
  @asked_about = none
}

fn is_outdated(request: Request) -> Bool {
  match request {
    :begin(seen, _) => seen != played.play
    :keep_building(seen, replaced) => seen != played.play or replaced != played.shelved_free_build
  }
}
