// The keyboard's shortcuts.
import widgets/shortcuts { Command }
import ../rules/mask { Shade }
import ../rules/stroke { Pen, Tool }
import ../state/bench
import ../state/dialogs

pub type Action = undo | redo | cancel | print | help | use_tool(Tool) | use_shade(Shade)

pub const commands: List<Command<Action>> = [
  Command { id: :undo, label: "Undo", keys: "mod+z" },
  Command { id: :redo, label: "Redo", keys: "mod+shift+z" },
  Command { id: :cancel, label: "Cancel a stroke", keys: "escape" },
  Command { id: :print, label: "Print the template", keys: "mod+p" },
  Command { id: :use_tool(:brush), label: "Brush", keys: "b" },
  Command { id: :use_tool(:strut), label: "Strut", keys: "s" },
  Command { id: :use_tool(:disc), label: "Disc", keys: "d" },
  Command { id: :use_tool(:ring), label: "Ring", keys: "r" },
  Command { id: :use_shade(:blocked), label: "Paint blocked", keys: "x" },
  Command { id: :use_shade(:clear), label: "Paint clear", keys: "c" },
  Command { id: :help, label: "Show this help", keys: "?" },
]

var listener = shortcuts.Listener()

pub fn press(event: KeyEvent) {
  chosen = @listener.press(event, commands) else return
  match chosen {
    :undo => bench.undo_step()
    :redo => bench.redo_step()
    :cancel => bench.cancel_stroke()
    :print => dialogs.open(:template)
    :help => dialogs.open(:help)
    :use_tool(tool) => bench.set_pen(Pen { ..bench.pen, tool })
    :use_shade(shade) => bench.set_pen(Pen { ..bench.pen, shade })
  }
}

// Which way an arrow key points, in steps to the right and down.
pub table arrow(key: Str) -> (Int, Int)? {
  "ArrowLeft"  => (-1, 0)
  "ArrowRight" => (1, 0)
  "ArrowUp"    => (0, -1)
  "ArrowDown"  => (0, 1)
  else         => none
}
