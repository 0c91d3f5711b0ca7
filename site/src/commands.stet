// The keyboard's shortcuts.
import widgets/shortcuts { Command }
import ./play
import ./presses
import ./rules/hand { Tool }
import ./sounds
import ./steering
import ./wall

pub type Action = pick_up(Tool) | rehang | toggle_sound | toggle_slow_paste | help

pub const all: List<Command<Action>> = [
  Command { id: Action.pick_up(:thumb), label: "Thumb", keys: "1" },
  Command { id: Action.pick_up(:scraper), label: "Scraper", keys: "2" },
  Command { id: Action.pick_up(:pin), label: "Pin", keys: "3" },
  Command { id: Action.pick_up(:sponge), label: "Sponge", keys: "4" },
  Command { id: Action.rehang, label: "Rehang", keys: "r" },
  Command { id: Action.toggle_sound, label: "Sound", keys: "m" },
  Command { id: Action.toggle_slow_paste, label: "Slow paste", keys: "s" },
  Command { id: Action.help, label: "How to play", keys: "?" },
]

var listener = shortcuts.Listener()

pub fn key_down(event: KeyEvent) {
  if not event.repeat and @listener.press(event, all) is some(chosen) { run(chosen) }
}

pub fn run(chosen: Action) {
  match chosen {
    :pick_up(tool) => presses.pick_up(tool)
    :rehang => wall.hang(play.room, none)
    :toggle_sound => sounds.toggle()
    :toggle_slow_paste => play.toggle_slow_paste()
    :help => {
      steering.stop()
      presses.lift()
      play.set_paused(true)
    }
  }
}
