import json
import test_tabs { BrowserTab, css, open_tab, wait }
import ./helpers {
  before_last_tile, build, choose, expect_finished_festival, figures, open_festival,
  open_free_build, open_quietly, open_save, piece_at, place, play_to_last_tile, plot, saved_text,
  store_save,
}
import ./rules/play { Play }
import ./rules/progress { Mode, Progress }
import ./rules/saves { three_games }

with test_tabs

test "leaving a half-built village asks first" {
  tab = open_festival()
  place(tab, "Kettle", "B3")
  tab.click("Another valley")
  tab.click("Stay")
  expect piece_at(tab, "B3") == "Kettle"
  tab.click("Start over")
  tab.click("Leave it")
  expect piece_at(tab, "B3") == "Meadow" and tab.is_visible("Valley 1")
  tab.click("Another valley")
  expect tab.is_visible("Valley 2")
}

test "a save with the last possible valley number opens, and leads back to the first" {
  way = each("festival", "sandbox")
  tab = open_save(`{"current":{"setup":{"MODE":9223372036854775807}}}`.replace("MODE", way))
  expect tab.is_visible("Valley 9223372036854775807")
  tab.click("Another valley")
  expect tab.is_visible("Valley 1")
}

test "a question that was left open can't give up a village that was built since in another tab" {
  first = open_festival()
  place(first, "Kettle", "B3")
  first.click("Start over")

  second = open_tab("/")
  second.click("Another valley")
  second.click("Leave it")
  place(second, "Tanuki", "D4")
  wait(3s)
  built = piece_at(second, "D4")
  expect built.starts_with("Tanuki")

  if first.is_visible("Leave it") { first.click("Leave it") }
  wait(1s)
  expect first.is_visible("Valley 2") and piece_at(first, "D4") == built
}

// Each kind of thing that another tab can do to the save while this one waits for an answer.
type Errand = build | undo | switch_mode | start_over | move_on | play_a_tale

fn run_errand(edit saved: Progress, errand: Errand, mode: Mode) {
  match errand {
    :build => expect saved.make(:place(:tanuki, 27))
    :undo => saved.current.undo()
    :switch_mode => saved.switch_to(if mode == :festival { :sandbox } else { :festival })
    :start_over | :move_on => {
      number = if errand == :start_over { 1 } else { 2 }
      saved.start(if mode == :festival { :festival(number) } else { :sandbox(number) })
      expect saved.make(:place(:tanuki, 27))
    }
    :play_a_tale => {
      saved.start(:tale(:tea))
      expect saved.make(:place(:tanuki, 27))
      saved.switch_to(mode)
    }
  }
}

fn save_from_another_tab(tab: BrowserTab, saved: Progress) {
  store_save(tab, json.encode(saved))
  wait(1s)
}

fn saved_games(tab: BrowserTab) -> List<Play> {
  text = saved_text(tab) else panic("a game has been saved")
  saved = json.try_decode<Progress>(text) else panic("the save can be read")
  saved.shelf + [saved.current]
}

test "a yes only ever gives up the village that was asked about, while it's the one that shows" {
  set_time_limit(120s)
  mode = each(Mode.sandbox, Mode.festival)
  var asked = Progress {}
  for next in [Mode.festival, Mode.sandbox] {
    asked.switch_to(next)
    expect asked.make(:place(:tanuki, 17)) and asked.make(:place(:tanuki, 18))
  }

  asked.switch_to(mode)
  tab = open_quietly()
  for errand in Errand.all {
    save_from_another_tab(tab, asked)
    tab.click("Start over")
    var since = copy asked
    run_errand(edit since, errand, mode)
    save_from_another_tab(tab, since)

    if tab.is_visible("Leave it") { tab.click("Leave it") }
    kept = saved_games(tab)
    expect since.shelf.all(play => kept.has(play))
    expect kept.has(since.current) == (since.current != asked.current)
  }
}

const leave_question = "Leave this village?"

fn expect_next_valley(tab: BrowserTab) {
  expect tab.is_visible("Valley 13") and tab.is_visible("Day 1 of 5")
  expect not tab.is_visible(leave_question)
}

test "more presses of Enter and Space, after the last tile, cost neither village" {
  tab = open_free_build()
  place(tab, "House", "B3")
  play_to_last_tile(tab)
  tab.press_in(plot("G6"), "enter")
  wait(5s)
  for key in ["enter", "space"] {
    for _ in 0..5 { tab.press(key) }
  }

  expect_finished_festival(tab)
  tab.click("Free build")
  expect piece_at(tab, "B3") == "House" and tab.count(css(".board .entrance")) == 1
}

test "Space after the Festival tab keeps a finished festival, and Tab reaches Next valley" {
  tab = open_quietly()
  play_to_last_tile(tab)
  place(tab, "Lantern", "G6")
  wait(5s)
  tab.click("Tales")
  tab.reload()
  tab.click("Festival")
  tab.press("space")
  expect_finished_festival(tab)
  for _ in 0..20 {
    if not tab.is_focused("Next valley") { tab.press("tab") }
  }

  tab.press("enter")
  expect_next_valley(tab)
}

test "leaving asks during the last ripple, and doesn't once night has fallen" {
  tab = open_quietly()
  play_to_last_tile(tab)
  place(tab, "Lantern", "G6")
  button = each("Another valley", "Start over", "Choose a valley")
  if button == "Choose a valley" { choose(tab, "5") } else { tab.click(button) }
  expect tab.is_visible(leave_question)
  tab.click("Stay")
  expect tab.is_visible("Day 5 of 5")
  wait(5s)
  expect_finished_festival(tab)
  tab.click("Another valley")
  expect_next_valley(tab)
}

test "wherever the focus was in the last ripple, and whatever it opened, stray keys cost nothing" {
  set_time_limit(120s)
  key = each("enter", "space")
  is_pressed_early = each(false, true)
  tab = open_quietly()

  // Only the tray comes after the map, so Shift+Tab goes through all the other controls.
  var steps = 0
  loop {
    save_from_another_tab(tab, before_last_tile())
    tab.reload()
    tab.press_in(plot("G6"), "enter")
    games = saved_games(tab)
    for _ in 0..steps { tab.press("shift+tab") }
    is_first_stop = tab.is_focused("Festival")
    if is_pressed_early { tab.press(key) }
    expect tab.is_visible("Day 5 of 5")
    wait(5s)
    for _ in 0..5 {
      tab.press(key)
      wait(1s)
      expect saved_games(tab) == games
    }

    if is_first_stop { break }
    steps += 1
  }
}

test "at every moment, a festival is given up without a question only if it's shown to be over" {
  set_time_limit(120s)
  button = each("Another valley", "Start over", "Choose a valley")
  tab = open_quietly()
  var answers = List<Bool>()
  for half_seconds in 0..8 {
    save_from_another_tab(tab, before_last_tile())
    tab.click(plot("G6"))
    wait(500ms * half_seconds)
    is_over = tab.is_visible("Night 5 of 5")
    if button == "Choose a valley" { choose(tab, "5") } else { tab.click(button) }
    expect tab.is_visible(leave_question) == not is_over
    answers.push(is_over)
    tab.click(if is_over { "Festival" } else { "Leave it" })
    expect tab.is_visible("Day 1 of 5")
  }

  expect answers.has(true) and answers.has(false)
}

test "no button gives up a festival that another tab has reopened, unknown to this one" {
  tab = open_quietly()
  save_from_another_tab(tab, before_last_tile())
  tab.click(plot("G6"))
  wait(5s)
  store_save(tab, json.encode(before_last_tile()), is_heard: false)
  tab.click(each("Another valley", "Start over", "Keep building", "Next valley"))
  expect saved_games(tab).has(before_last_tile().current)
}

const replace_question = "Replace your village in Free build?"

test "Keep building asks before it replaces a village, unless nothing would be lost" {
  tab = open_save(three_games)
  tab.click("Festival")
  before = saved_text(tab)
  tab.click("Keep building")
  expect tab.is_visible(replace_question)
  tab.click("Stay")
  expect saved_text(tab) == before
  for button in ["Keep building", "Replace it"] { tab.click(button) }
  expect tab.is_visible("Valley 12") and figures(tab) == ["116", "0"]

  for button in ["Festival", "Keep building"] { tab.click(button) }
  expect not tab.is_visible(replace_question) and figures(tab) == ["116", "0"]

  // Now something has been built on it.
  build(tab, "Lantern", "E2")
  for button in ["Festival", "Keep building", "Replace it"] { tab.click(button) }
  expect figures(tab) == ["116", "0"]

  // Now the festival has another ending, so Free build has the only copy of the first.
  for button in ["Festival", "Undo"] { tab.click(button) }
  build(tab, "Lantern", "E2")
  for button in ["Keep building", "Stay", "Free build"] { tab.click(button) }
  expect (piece_at(tab, "G6"), piece_at(tab, "E2")) == ("Lantern", "Meadow")

  for button in ["Another valley", "Leave it", "Festival", "Keep building"] { tab.click(button) }
  expect (piece_at(tab, "G6"), piece_at(tab, "E2")) == ("Meadow", "Lantern")
}

test "the question is withdrawn if another tab changes either village" {
  first = open_save(three_games)
  first.click("Festival")
  first.click("Keep building")
  second = open_tab("/")
  expect first.is_visible(replace_question)
  for button in each<List<Text>>(["Undo"], ["Free build", "Undo", "Festival"]) {
    second.click(button)
  }

  wait(1s)
  expect not first.is_visible(replace_question)
}

test "Keep building can't replace a village from another tab that this one hasn't heard of yet" {
  tab = open_save(three_games)
  tab.click("Festival")
  tab.click("Keep building")
  var since = json.decode<Progress>(three_games)
  since.current.undo()
  since.switch_to(:festival)
  store_save(tab, json.encode(since), is_heard: false)
  tab.click("Replace it")
  expect saved_text(tab) == json.encode(since) and tab.is_visible("Night 5 of 5")
}

test "a change to the village in Free build withdraws only the question that's about it" {
  (buttons, question, is_withdrawn) = each<(List<Text>, Text, Bool)>(
    (["Undo", "Start over"], leave_question, false),
    (["Keep building"], replace_question, true),
  )
  tab = open_save(three_games)
  tab.click("Festival")
  for button in buttons { tab.click(button) }
  expect tab.is_visible(question)
  var since = json.decode<Progress>(saved_text(tab) else panic("a game has been saved"))
  since.switch_to(:sandbox)
  since.current.undo()
  since.switch_to(:festival)
  save_from_another_tab(tab, since)
  expect tab.is_visible(question) == not is_withdrawn
}

test "after Stay, the focus goes back to Keep building" {
  tab = open_save(three_games)
  for button in ["Festival", "Keep building", "Stay"] { tab.click(button) }
  expect tab.is_focused("Keep building")
}
