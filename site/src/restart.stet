// The buttons that give up a village, which ask first if there's anything to lose.
import widgets/dialog
import ./chooser { Chooser }
import ./played
import ./rules/play { Play, Setup }
import ./rules/valley
import ./session
import ./shown

fn new_valley(number: Int) -> Setup {
  if played.mode == :festival { :festival(number) } else { :sandbox(number) }
}

pub view Restart(number: Int) {
  var is_choosing = false

  fn choose(chosen: Int) {
    @is_choosing = false
    if chosen != number { begin(new_valley(chosen)) }
  }

  <div class="restart">
    <button
      class="ghost small"
      disabled={not played.play.can_undo()}
      on.click={begin(played.setup)}
    >
      "Start over"
    </button>
    <button class="ghost small" on.click={begin(new_valley(valley.next_number(number)))}>
      "Another valley"
    </button>
    <button class="ghost small" on.click={@is_choosing = true}>"Choose a valley"</button>
  </div>
  if @is_choosing {
    <Chooser on.choose={choose(value)} on.close={@is_choosing = false}/>
  }
}

pub action begin(setup: Setup) {
  skip if running

  seen = copy played.play
  if seen.has_village() and not shown.is_over {
    is_sure = await dialog.confirm(
      "Leave this village?",
      detail: "What you've built here won't be kept.",
      accept: "Leave it",
      decline: "Stay",
      is_destructive: true,
    )
    if not is_sure { return }
  }

  session.start_instead_of(seen, setup)
}

// The question is about the village as it was, so it's withdrawn if another tab changes that.
task withdraw_question {
  restart on played.play

  begin.stop()
}

// Free build holds one village, so the festival's takes the place of any that's there.
pub action keep_building() {
  skip if running

  (seen, replaced) = (copy played.play, copy played.shelved_free_build)
  if replaced is some(other) and other.has_village() and not is_unchanged_copy(other, seen) {
    is_sure = await dialog.confirm(
      "Replace your village in Free build?",
      detail: "This one would take its place, and what you've built there won't be kept.",
      accept: "Replace it",
      decline: "Stay",
      is_destructive: true,
    )
    if not is_sure { return }
  }

  session.keep_building(seen, replaced)
}

fn is_unchanged_copy(free_build: Play, festival: Play) -> Bool {
  festival.sequel() == free_build.setup and not free_build.can_undo()
}

task withdraw_replacement {
  restart on played.play, played.shelved_free_build

  keep_building.stop()
}
