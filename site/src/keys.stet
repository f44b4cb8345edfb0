// The keyboard's shortcuts.
import widgets/shortcuts { Command }
import ./navigation
import ./playback
import ./workspace

type Action = undo | redo | back | forward

var listener = shortcuts.Listener()

fn commands() -> List<Command<Action>> {
  var available: List<Command<Action>> = [
    Command { id: Action.undo, label: "Undo", keys: "mod+z" },
    Command { id: Action.redo, label: "Redo", keys: "mod+shift+z" },
  ]
  if navigation.screen == :cuts {
    available.push(Command { id: Action.back, label: "Previous cut", keys: "left" })
    available.push(Command { id: Action.forward, label: "Next cut", keys: "right" })
  }

  available
}

pub fn press(event: KeyEvent) {
  available = commands()
  pressed = @listener.press(event, available) else return
  match pressed {
    :undo => workspace.undo()
    :redo => workspace.redo()
    :back => playback.back()
    :forward => playback.forward()
  }
}
