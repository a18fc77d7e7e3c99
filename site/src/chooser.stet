// Asks which valley to open, by its number or from the festival's best scores.
import ./played
import ./rules/valley
import ./scroll { Scroll }
import ./shown

pub view Chooser(on.choose: Int, on.close) {
  var typed = ""
  var is_refused = false

  fn submit() {
    if valley.read_number(@typed) is some(number) { on.choose(number) } else { @is_refused = true }
  }

  <Scroll title="Choose a valley" on.close={on.close()}>
    <form class="chooser" on.submit={submit()}>
      <label>
        "Valley number"
        <input
          inputmode="numeric"
          autocomplete="off"
          autofocus
          aria-invalid={@is_refused}
          value={edit @typed}
          on.input={@is_refused = false}
        />
      </label>
      <button class="primary">"Open"</button>
      if @is_refused {
        <p class="danger" role="alert">
          "A valley's number is a whole number from 1 to {valley.last_to_choose}."
        </p>
      }
    </form>
    if played.mode == :festival { <Bests on.choose={on.choose(value)}/> }
  </Scroll>
}

view Bests(on.choose: Int) {
  <h3>"Your best scores"</h3>
  if shown.bests.is_empty() {
    <p>"Finish a festival, and its valley will be listed here."</p>
  }
  <ul class="bests">
    for (number, best) in shown.bests key number {
      <li>
        <button on.click={on.choose(number)}>
          "Valley {number} " <small>"best {best}"</small>
        </button>
      </li>
    }
  </ul>
}
