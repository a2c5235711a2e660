// The keyboard's shortcuts.
import widgets/shortcuts { Command }
import ./brush { Tip, Tool }
import ./drag
import ./market
import ./painter
import ./picture { Picture }
import ./project
import ./views/help

pub type Order = pick(Tool) | next_tip | undo | redo | toggle(Picture) | toggle_sweep | help

pub live commands: List<Command<Order>> = [
  Command { id: :pick(:paint(:waste)), label: "Paint waste rock", keys: "1" },
  Command { id: :pick(:paint(:low)), label: "Paint low grade", keys: "2" },
  Command { id: :pick(:paint(:medium)), label: "Paint medium grade", keys: "3" },
  Command { id: :pick(:paint(:high)), label: "Paint high grade", keys: "4" },
  Command { id: :pick(:paint(:bonanza)), label: "Paint bonanza", keys: "5" },
  Command { id: :pick(:paint(:protected)), label: "Protect ground", keys: "6" },
  Command { id: :pick(:surface), label: "Draw the surface", keys: "7" },
  Command { id: :pick(:inspect), label: "Inspect", keys: "8" },
  Command { id: :next_tip, label: "Next brush size", keys: "b" },
  Command { id: :toggle(:nested), label: "Nested pits", keys: "n" },
  Command { id: :toggle(:by_year), label: "By year", keys: "y" },
  Command { id: :toggle_sweep, label: "Watch the price rise", keys: "p" },
  Command { id: :undo, label: "Undo", keys: "mod+z" },
  Command { id: :redo, label: "Redo", keys: "mod+shift+z" },
  Command { id: :help, label: "How it works", keys: "?" },
]

var listener = shortcuts.Listener()

pub fn press(event: KeyEvent) {
  if event.key == "Escape" { return drag.take_back(:slice) }
  order = @listener.press(event, @commands) else return
  if order is :undo | :redo { drag.keep(:slice) }
  match order {
    :pick(tool) => painter.pick_tool(tool)
    :next_tip => painter.pick_tip(Tip.all[(Int(painter.brush.tip) + 1) % Tip.all.size])
    :undo => project.step(:back)
    :redo => project.step(:forward)
    :toggle(choice) => picture.toggle(choice)
    :toggle_sweep => market.toggle_sweep()
    :help => help.open()
  }
}
