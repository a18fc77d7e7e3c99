// What the forecast has to say about the day's guest.
import ./game { Game }
import ./guests { is_pleased }

// The last three are only for a move that ends the day.
pub type Outlook = pleased | no_longer_pleased | gives_gift | disappointed | passes_by

// What the move between these two games means for the guest, or none if it makes no difference.
pub fn between(before: Game, after: Game) -> Outlook? {
  (was_pleased, will_be) = (is_pleased(before.village.land), is_pleased(after.village.land))
  match after.visits.get(before.visits.size) {
    some(:pleased) => Outlook.gives_gift
    some(:passed_by) => Outlook.passes_by
    _ if was_pleased and not will_be => Outlook.no_longer_pleased
    some(:disappointed) => Outlook.disappointed
    none if will_be and not was_pleased => Outlook.pleased
    none => none
  }
}
