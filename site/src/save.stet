// Keeps the player's progress in the browser, the same in every tab, and warns if it's damaged.
import storage
import widgets/toasts
import ./rules/opening { is_damaged, read_save }
import ./rules/progress { Progress }
import ./rules/salvage { salvage }
import ./shown
import ./words

const key = "teakettle-village"

// A ripple is part of a turn, which another tab's save may have replaced.
live slot =
  storage.slot(key, Progress {}, from_text: read_save, on.outside_change: shown.end_ripple())

pub live progress = @slot.value

// The change is made to the newest save, even one from another tab that this hasn't heard of yet.
pub fn change<R: Owned>(make_change: pure fn(edit Progress) -> R) -> R { @slot.change(make_change) }

// A slot only tells of text that it refuses, and `slot` takes whatever it can. So this second one
// watches the same text and refuses any damage. Its value is never used.
live damage_watch = storage.slot(key, Progress {}, from_text: refuse_damage)

fn refuse_damage(text: Str) -> Progress? {
  if is_damaged(text) { none } else { Progress {} }
}

task report_damage {
  run while @damage_watch.is_unreadable

  text = Storage.get(:local, key) else return
  _ = Storage.set(:local, "{key}.unread", text)
  toasts.show(words.damage_told(salvage(text) is not none), kind: :warning, duration: 0s)
}
