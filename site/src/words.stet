// The names and sentences that describe the game.
import ./rules/forms { Form, Shape, votes_for }
import ./rules/game { Game }
import ./rules/grid { Spot }
import ./rules/guests { Guest, Visit }
import ./rules/land { Ground, Land, Plot, Tile }
import ./rules/needs { Service }
import ./rules/outlook { Outlook }
import ./rules/ripple { Change }
import ./rules/tales { Goal }

pub fn capitalized(text: Str) -> Text { text.first_bytes(1).upper_ascii() + text[1..] }

// Joins items as in "tea, water and light".
pub fn listed(items: [Text]) -> Text {
  last = items.last() else return ""
  if items.size == 1 { return last }
  items[..items.size - 1].join(", ") + " and " + last
}

pub fn tile_name(tile: Tile) -> Text {
  match tile {
    :building(form) => capitalized(form.noun)
    :tanuki => "Tanuki"
    :guest(_) => "Guest"
  }
}

// This reads on from "is" or "became".
pub fn shape_name(shape: Shape) -> Text {
  match shape {
    [] => "itself"
    [form] => "a {form.noun}"
    [first, second] => "half {first.noun} and half {second.noun}"
    else => listed(shape.map(form => "part {form.noun}"))
  }
}

pub fn plot_name(plot: Plot) -> Text {
  match plot.piece {
    none => capitalized(plot.ground.name)
    some(:building(form)) => capitalized(form.noun)
    some(:tanuki([])) => "Tanuki"
    some(:tanuki(shape)) => "Tanuki as {shape_name(shape)}"
    some(:guest(_)) => "Guest"
  }
}

pub fn plot_label(plot: Plot, spot: Spot, is_night: Bool) -> Text {
  name: Text = if is_night and plot.has_tanuki() { "Dancing tanuki" } else { plot_name(plot) }
  "{grid.name_of(spot)}: {name}"
}

// Why a tile can't go on an empty plot.
pub table refusal(tile: Tile, ground: Ground) -> Str {
  :guest(_)          | _      => "A guest has to sit on a meadow."
  _                  | :woods => "The woods are too thick to build in."
  :building(:bridge) | _      => "A footbridge has to go on the stream."
  _                  | _      => "Only a footbridge or a tanuki can go on the stream."
}

pub table damage_told(is_any_kept: Bool) -> Str {
  true  => "Some of your save couldn't be read, but the rest has been kept."
  false => "Your save couldn't be read."
}

pub fn signed(number: Int) -> Text {
  if number < 0 { "−{-number}" } else { "+{number}" }
}

pub table Tense | become: Str    | get_stuck: Str       | no_change: Str            | anyway: Str {
  did           | "became"       | "got stuck as"       | "No tanuki changed."      | "Would have happened anyway."
  would         | "would become" | "would get stuck as" | "No tanuki would change." | "Would happen anyway."
}

pub fn change_told(change: Change, tense: Tense) -> Text {
  verb = if change.to.size > 1 { tense.get_stuck } else { tense.become }
  was = match change.from {
    [] => "tanuki"
    [form] => form.noun
    else => "hybrid"
  }

  "The {was} at {grid.name_of(change.spot)} {verb} {shape_name(change.to)}."
}

pub fn hope_told(guest: Guest) -> Text {
  "The {guest.traveler.name} hopes to see the {guest.seeks.title}, {shape_name(guest.seeks.shape())}."
}

pub fn tile_told(tile: Tile) -> Text {
  if tile is :guest(guest) {
    return "{hope_told(guest)} With one next door at dusk, it gives {guests.gift}. Seat it on a meadow before your last tile."
  }

  :building(form) = tile
    else return "It turns into whatever most of its neighbors ask for. It can go on a meadow or the stream."

  wants = needs.usual_needs(form).map(need => "a {need.noun}")
  if wants.is_empty() {
    return "It gives {form.provides} to its neighbors, and needs nothing."
  }

  bank = if needs.needs_crossing(form) {
    " By the stream, it wants a footbridge first."
  } else {
    ""
  }

  "It gives {form.provides} to its neighbors, and wants {wants.join(", then ")}.{bank}"
}

pub fn need_told(form: Form, service: Service) -> Text {
  match service {
    :lacking => "Wants a {form.noun}"
    :badly => "Makes do with part of a {form.noun}"
    :well => "Has a {form.noun}"
  }
}

pub fn votes_told(votes: [Form]) -> Text {
  if votes.is_empty() { return "Nobody next door is asking for anything." }
  asked = Form.all.filter(form => votes.has(form)).sorted_by(form => -votes_for(form, votes))
  "Votes: " + asked.map(form => "{votes_for(form, votes)} for a {form.noun}").join(", ") + "."
}

pub fn dance_told(land: Land) -> Text {
  match land.count(plot => plot.has_tanuki()) {
    0 => "The village sleeps, with no tanuki to dance."
    1 => "The disguise drops, and one tanuki drums on its belly."
    count => "The disguises drop, and {count} tanuki drum on their bellies."
  }
}

pub fn outlook_told(news: Outlook) -> Text {
  match news {
    :pleased => "The guest would be pleased."
    :no_longer_pleased => "The guest would no longer be pleased."
    :gives_gift => "The guest would be pleased: +{guests.gift}."
    :disappointed => "The guest would be disappointed."
    :passes_by => "Last tile! The guest would pass by."
  }
}

pub table visit_name(visit: Visit) -> Str {
  :pleased      => "Pleased"
  :disappointed => "Disappointed"
  :passed_by    => "Passed by"
}

// How the latest visit went, if there has been one.
pub fn visit_told(game: Game) -> Text? {
  visit = try game.visits.last()
  guest = game.guests[game.visits.size - 1]
  (who, hybrid) = (guest.traveler.name, guest.seeks.title)
  match visit {
    :pleased => "The {who} is pleased to see the {hybrid}, and gives {guests.gift}."
    :disappointed => "The {who} is disappointed, with no {hybrid} next door."
    :passed_by => "The {who} wasn't seated, and passed by."
  }
}

pub fn verdict(score: Int, fox_score: Int) -> Str {
  if score > fox_score { return "You outfoxed the fox!" }
  if score == fox_score { return "An exact tie. How tanuki of you." }
  if score * 10 >= fox_score * 9 {
    "The fox wins by a whisker."
  } else {
    "The fox wins this valley."
  }
}

pub fn goal_told(goal: Goal) -> Text {
  match goal {
    :joy(least) => "Bring the village {least} joy."
    :hybrid(shape) => "Make a tanuki {shape_name(shape)}."
    :ripple(least) => "Set off {least} changes with one tile."
  }
}

pub fn shortfall(goal: Goal, game: Game) -> Text {
  match goal {
    :joy(least) => "The village has {game.joy()} joy, and was hoping for {least}."
    :hybrid(shape) => "No tanuki ended the day {shape_name(shape)}."
    :ripple(least) =>
      "Your longest ripple was {game.longest_ripple()}, and they were hoping for {least}."
  }
}
