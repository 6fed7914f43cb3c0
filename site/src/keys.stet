// The keyboard's commands.
import unicode
import widgets/shortcuts { Command }
import ./board
import ./current { Deed }
import ./hand

const for_walking: List<Command<Deed>> = [
  Command { id: :walk(:up), label: "Step up", keys: "up" },
  Command { id: :walk(:down), label: "Step down", keys: "down" },
  Command { id: :walk(:left), label: "Step left", keys: "left" },
  Command { id: :walk(:right), label: "Step right", keys: "right" },
  Command { id: :wind(:undo), label: "Undo", keys: "z" },
  Command { id: :wind(:redo), label: "Redo", keys: "y" },
  Command { id: :wind(:restart), label: "Restart", keys: "r" },
]

const for_playing: List<Command<Deed>> = [Command { id: :hint, label: "Hint", keys: "h" }]

const for_a_held_shell: List<Command<Deed>> = [
  Command { id: :take_off, label: "Take the shell off", keys: "delete" },
  Command { id: :let_go, label: "Leave the shell as it was", keys: "escape" },
]

const for_a_held_rock: List<Command<Deed>> = [
  Command { id: :take_off, label: "Lift the rock on this spot", keys: "delete" },
  Command { id: :let_go, label: "Leave the rocks as they were", keys: "escape" },
]

pub live commands = for_walking + match hand.held?.thing {
  some(:shell(_)) => for_a_held_shell
  some(:rock) => for_a_held_rock
  none => if current.stage == :playing { for_playing } else { [] }
}

// These are for hands that are used to other keys.
const synonyms: List<Command<Deed>> = [
  Command { id: :walk(:up), label: "Step up", keys: "w" },
  Command { id: :walk(:down), label: "Step down", keys: "s" },
  Command { id: :walk(:left), label: "Step left", keys: "a" },
  Command { id: :walk(:right), label: "Step right", keys: "d" },
  Command { id: :wind(:undo), label: "Undo", keys: "mod+z" },
  Command { id: :wind(:redo), label: "Redo", keys: "mod+shift+z" },
]

var listener = shortcuts.Listener()

// Thai and Hindi have vowels on their letter keys that Unicode counts as marks.
fn is_non_latin_letter(typed: Char) -> Bool {
  (unicode.is_letter(typed) or unicode.mark_category(typed) is not none)
    and unicode.script(typed) != :latin
}

// A key that types another alphabet's letter acts as the one in its place on a US keyboard.
fn in_latin(event: KeyEvent) -> KeyEvent {
  letter = event.code.strip_prefix("Key") else return event
  if not event.key.chars.any(is_non_latin_letter) { return event }
  KeyEvent { ..event, key: letter.lower_ascii() }
}

pub fn press(event: KeyEvent) {
  deed = @listener.press(in_latin(event), @commands + synonyms) else return
  board.ignore_pointer()
  current.carry_out(deed)
}
