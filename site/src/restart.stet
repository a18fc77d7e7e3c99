// The buttons that give up a village, which ask first if there's anything to lose.
import widgets/dialog
import ./chooser { Chooser }
import ./rules/play { Setup }
import ./rules/valley
import ./session

fn new_valley(number: Int) -> Setup {
  if session.mode == :festival { :festival(number) } else { :sandbox(number) }
}

pub view Restart(number: Int) {
  var is_choosing = false

  fn choose(chosen: Int) {
    @is_choosing = false
    if chosen != number { begin(new_valley(chosen)) }
  }

  <div class="restart">
    <button
      class="ghost small"
      disabled={not session.play.can_undo()}
      on.click={begin(session.setup)}
    >
      "Start over"
    </button>
    <button class="ghost small" on.click={begin(new_valley(valley.next_number(number)))}>
      "Another valley"
    </button>
    <button class="ghost small" on.click={@is_choosing = true}>"Choose a valley"</button>
  </div>
  if @is_choosing {
    <Chooser on.choose={choose(value)} on.close={@is_choosing = false}/>
  }
}

action begin(setup: Setup) {
  skip if running

  seen = copy session.play
  if seen.has_village() and not session.game.is_over() {
    is_sure = await dialog.confirm(
      "Leave this village?",
      detail: "What you've built here won't be kept.",
      accept: "Leave it",
      decline: "Stay",
      is_destructive: true,
    )
    if not is_sure { return }
  }

  session.start_instead_of(seen, setup)
}

// The question is about the village as it was, so it's withdrawn if another tab changes that.
task withdraw_question {
  restart on session.play

  begin.stop()
}
