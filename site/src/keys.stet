// The keyboard's shortcuts.
import widgets/shortcuts { Command }

pub type Action = next | back | finish | rewind | play | take_over | cancel | enter_system | help

pub const commands: List<Command<Action>> = [
  Command { id: :next, label: "Next step", keys: "right" },
  Command { id: :back, label: "Back a step", keys: "left" },
  Command { id: :finish, label: "Finish from here", keys: "f" },
  Command { id: :rewind, label: "Rewind to the start", keys: "r" },
  Command { id: :play, label: "Play or pause", keys: "p" },
  Command { id: :take_over, label: "Make my own move", keys: "m" },
  Command { id: :cancel, label: "Cancel my move", keys: "escape" },
  Command { id: :enter_system, label: "Enter a system", keys: "e" },
  Command { id: :help, label: "How it works", keys: "?" },
]
