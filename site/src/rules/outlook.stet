// What the forecast has to say about the day's guest.
import ./game { Game, Move, gifts_from }
import ./guests { is_pleased }

// The last three are only for a move that ends the day.
pub type Outlook = pleased | no_longer_pleased | gives_gift | disappointed | passes_by

// What the move between these two games means for the guest, or none if it makes no difference.
pub fn between(before: Game, after: Game) -> Outlook? {
  (was_pleased, will_be) = (is_pleased(before.village.land), is_pleased(after.village.land))
  match after.visits.get(before.visits.size) {
    some(:pleased) => Outlook.gives_gift
    some(:passed_by) => Outlook.passes_by
    _ if was_pleased and not will_be => Outlook.no_longer_pleased
    some(:disappointed) => Outlook.disappointed
    none if will_be and not was_pleased => Outlook.pleased
    none => none
  }
}

// A gift is paid just when the forecast says that it would be.
pub proof fn visit_is_as_foretold(before: Game, move: Move, after: Game) {
  require move is :place(_, _) and before.after(move) == after

  spec told = between(before, after)
  claim gifts_from(after.visits)
    == gifts_from(before.visits) + if told == Outlook.gives_gift { 30 } else { 0 }

  // No guest is lost without a warning, and no warning is false.
  claim (told == Outlook.passes_by)
    == (after.is_night and before.waiting is not none and move is not :place(:guest(_), _))

  // It says when the guest would stop being pleased, and when it would start or end the day so.
  claim (told == Outlook.no_longer_pleased)
    == (is_pleased(before.village.land) and not is_pleased(after.village.land))
  claim (told is some(:pleased | :gives_gift))
    == (is_pleased(after.village.land) and (after.is_night or not is_pleased(before.village.land)))
}
