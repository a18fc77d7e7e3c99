// The buttons that give up a village, which ask first if there's anything to lose.
import widgets/dialog
import ./chooser { Chooser }
import ./rules/play { Setup }
import ./session

pub view Restart(same: Setup, another: Setup) {
  var is_choosing = false

  fn choose(number: Int) {
    @is_choosing = false
    chosen: Setup = if same is :festival(_) { :festival(number) } else { :sandbox(number) }
    if chosen != same { begin(chosen) }
  }

  <div class="restart">
    <button class="ghost small" disabled={not session.play.can_undo()} on.click={begin(same)}>
      "Start over"
    </button>
    <button class="ghost small" on.click={begin(another)}>"Another valley"</button>
    <button class="ghost small" on.click={@is_choosing = true}>"Choose a valley"</button>
  </div>
  if @is_choosing {
    <Chooser on.choose={choose(value)} on.close={@is_choosing = false}/>
  }
}

action begin(setup: Setup) {
  skip if running

  seen = copy session.play
  if seen.can_undo() and not session.game.is_over() {
    is_sure = await dialog.confirm(
      "Leave this village?",
      detail: "What you've built here won't be kept.",
      accept: "Leave it",
      decline: "Stay",
      is_destructive: true,
    )
    if not is_sure { return }
  }

  session.start_instead_of(seen, setup)
}

// The question is about the village as it was, so it's withdrawn if another tab changes that.
task withdraw_question {
  restart on session.play

  begin.stop()
}
