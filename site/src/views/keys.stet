// The shortcuts that work anywhere on the page.
import widgets/shortcuts { Command }
import ../rules/tools { Tool }

pub type Shortcut = choose(Tool) | help

pub const commands: List<Command<Shortcut>> = [
  Command { id: Shortcut.choose(:scratch), label: "Scratch", keys: "1" },
  Command { id: Shortcut.choose(:fork), label: "Fork", keys: "2" },
  Command { id: Shortcut.choose(:mark), label: "Mark", keys: "3" },
  Command { id: Shortcut.help, label: "How to play", keys: "?" },
]
