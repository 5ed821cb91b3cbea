// The keyboard's shortcuts.
import widgets/shortcuts { Command, Listener }
import ./playback
import ./pointing
import ./session
import ./tools { Tool }

type Deed = choose(Tool) | undo | redo | pause | pump | trial

const for_tools =
  Tool.all.map(tool => Command { id: Deed.choose(tool), label: tool.label, keys: tool.key })

const commands = for_tools + [
  Command { id: Deed.undo, label: "Undo", keys: "mod+z" },
  Command { id: Deed.redo, label: "Redo", keys: "mod+shift+z" },
  Command { id: Deed.pause, label: "Pause", keys: "p" },
  Command { id: Deed.pump, label: "Pump out", keys: "o" },
  Command { id: Deed.trial, label: "Trial", keys: "t" },
]

var listener = Listener()

pub fn press(event: KeyEvent) {
  // The page has no text fields, but a picker counts as one, and would keep the letters for itself.
  deed = @listener.press(KeyEvent { ..event, in_text_field: false }, commands) else return
  match deed {
    :choose(tool) => pointing.choose_tool(tool)
    :undo => session.undo()
    :redo => session.redo()
    :pause => playback.toggle_pause()
    :pump => playback.pump_out()
    :trial => session.begin_trial()
  }
}
