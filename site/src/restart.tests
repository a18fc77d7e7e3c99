import json
import test_tabs { BrowserTab, open_tab, wait }
import ./helpers { open_festival, open_quietly, piece_at, place }
import ./rules/play { Play }
import ./rules/progress { Mode, Progress }

with test_tabs

test "a question that was left open can't give up a village that was built since in another tab" {
  first = open_festival()
  place(first, "Kettle", "B3")
  first.click("Start over")

  second = open_tab("/")
  second.click("Another valley")
  second.click("Leave it")
  place(second, "Tanuki", "D4")
  wait(3s)
  built = piece_at(second, "D4")
  expect built.starts_with("Tanuki")

  if first.is_visible("Leave it") { first.click("Leave it") }
  wait(1s)
  expect first.is_visible("Valley 2") and piece_at(first, "D4") == built
}

// Each kind of thing that another tab can do to the save while this one waits for an answer.
type Errand = build | undo | switch_mode | start_over | move_on | play_a_tale

fn run_errand(edit saved: Progress, errand: Errand, mode: Mode) {
  match errand {
    :build => expect saved.make(:place(:tanuki, 27))
    :undo => saved.current.undo()
    :switch_mode => saved.switch_to(if mode == :festival { :sandbox } else { :festival })
    :start_over | :move_on => {
      number = if errand == :start_over { 1 } else { 2 }
      saved.start(if mode == :festival { :festival(number) } else { :sandbox(number) })
      expect saved.make(:place(:tanuki, 27))
    }
    :play_a_tale => {
      saved.start(:tale(:tea))
      expect saved.make(:place(:tanuki, 27))
      saved.switch_to(mode)
    }
  }
}

// The page hears this as another tab's save.
fn save(tab: BrowserTab, saved: Progress) {
  tab.store(:local, "teakettle-village", json.encode(saved))
  wait(1s)
}

fn saved_games(tab: BrowserTab) -> List<Play> {
  text = tab.stored(:local, "teakettle-village") else panic("a game has been saved")
  saved = json.try_decode<Progress>(text) else panic("the save can be read")
  saved.shelf + [saved.current]
}

test "a yes only ever gives up the village that was asked about, while it's the one that shows" {
  set_time_limit(120s)
  mode = each(Mode.sandbox, Mode.festival)
  var asked = Progress {}
  for next in [Mode.festival, Mode.sandbox] {
    asked.switch_to(next)
    expect asked.make(:place(:tanuki, 17)) and asked.make(:place(:tanuki, 18))
  }

  asked.switch_to(mode)
  tab = open_quietly()
  for errand in Errand.all {
    save(tab, asked)
    tab.click("Start over")
    var since = copy asked
    run_errand(edit since, errand, mode)
    save(tab, since)

    if tab.is_visible("Leave it") { tab.click("Leave it") }
    kept = saved_games(tab)
    expect since.shelf.all(play => kept.has(play))
    expect kept.has(since.current) == (since.current != asked.current)
  }
}
