// The keyboard's shortcuts.
import widgets/shortcuts { Command, Listener }
import ../game
import ./stage

pub type Shortcut = left | right | faster | slower | lean_left | lean_right | go_on | switch_view

pub const commands: List<Command<Shortcut>> = [
  Command { id: Shortcut.left, label: "Aim left", keys: "left" },
  Command { id: Shortcut.right, label: "Aim right", keys: "right" },
  Command { id: Shortcut.faster, label: "Faster", keys: "up" },
  Command { id: Shortcut.slower, label: "Slower", keys: "down" },
  Command { id: Shortcut.lean_left, label: "Lean left", keys: "a" },
  Command { id: Shortcut.lean_right, label: "Lean right", keys: "d" },
  Command { id: Shortcut.go_on, label: "Let go, skip or go on", keys: "space" },
  Command { id: Shortcut.switch_view, label: "Switch the view", keys: "v" },
]

var listener = Listener()

// A key that's still held from the ride would dismiss its report unread.
pub fn is_held_over(event: KeyEvent) -> Bool { event.repeat and game.phase != :aiming }

pub fn press(event: KeyEvent) {
  shortcut = @listener.press(event, commands) else return
  if is_held_over(event) { return }
  push = game.push
  match shortcut {
    :left => game.choose(push.with_heading(push.heading - 0.5))
    :right => game.choose(push.with_heading(push.heading + 0.5))
    :faster => game.choose(push.with_speed(push.speed + 0.5))
    :slower => game.choose(push.with_speed(push.speed - 0.5))
    :lean_left => game.choose(push.with_lean(push.lean - 0.1))
    :lean_right => game.choose(push.with_lean(push.lean + 0.1))
    :go_on => if not event.repeat { game.go_on() }
    :switch_view => if not event.repeat { stage.switch_view() }
  }
}
