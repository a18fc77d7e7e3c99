// The keyboard's shortcuts. The help lists these same commands.
import widgets/shortcuts { Command }

pub type Shortcut = next_tile | undo | help

pub const commands: List<Command<Shortcut>> = [
  Command { id: Shortcut.next_tile, label: "Pick up the next tile", keys: "t" },
  Command { id: Shortcut.undo, label: "Undo", keys: "mod+z" },
  Command { id: Shortcut.help, label: "How to play", keys: "?" },
]
