// What a button or a key can ask for, and what's done about it.
import widgets/shortcuts { Command }
import ../hand { Tool }
import ../hud/dialogs
import ../play
import ../rules/orders { Order }
import ../viewing { Pace }
import ./crosshair { Arrow }
import ./pointer { interrupt_for }

pub type Request =
  | choose(Tool)
  | undo
  | first_layout
  | orders
  | open(Order?)
  | start
  | stop
  | set_pace(Pace)
  | pause
  | reset_view
  | toss_beans
  | hide_on_tray
  | peek
  | help
  | steer(Arrow)
  | drag(Arrow)
  | zoom_in
  | zoom_out

// Whether it goes on for as long as its key is held.
pub fn Request.repeats(self) -> Bool { self is :steer(_) | :drag(_) | :zoom_in | :zoom_out }

pub const commands: List<Command<Request>> = [
  Command { id: :choose(:move), label: "Move", keys: "escape" },
  Command { id: :choose(:build(:loader)), label: "Loader", keys: "l" },
  Command { id: :choose(:build(:scale)), label: "Scale", keys: "s" },
  Command { id: :choose(:build(:divider)), label: "Divider", keys: "d" },
  Command { id: :choose(:belt), label: "Belt", keys: "b" },
  Command { id: :choose(:remove), label: "Remove", keys: "x" },
  Command { id: :undo, label: "Undo", keys: "mod+z" },
  Command { id: :first_layout, label: "First layout" },
  Command { id: :orders, label: "Orders", keys: "o" },
  Command { id: :start, label: "Start", keys: "r" },
  Command { id: :stop, label: "Stop", keys: "q" },
  Command { id: :toss_beans, label: "Toss in beans", keys: "t" },
  Command { id: :hide_on_tray, label: "Hide a bean", keys: "h" },
  Command { id: :peek, label: "Peek at the beans", keys: "k" },
  Command { id: :pause, label: "Pause", keys: "p" },
  Command { id: :set_pace(:slow), label: "Slow", keys: "1" },
  Command { id: :set_pace(:normal), label: "Normal speed", keys: "2" },
  Command { id: :set_pace(:fast), label: "Fast", keys: "3" },
  Command { id: :steer(:left), label: "Crosshair left", keys: "left" },
  Command { id: :steer(:right), label: "Crosshair right", keys: "right" },
  Command { id: :steer(:up), label: "Crosshair up", keys: "up" },
  Command { id: :steer(:down), label: "Crosshair down", keys: "down" },
  Command { id: :drag(:left), label: "Drag left", keys: "shift+left" },
  Command { id: :drag(:right), label: "Drag right", keys: "shift+right" },
  Command { id: :drag(:up), label: "Drag up", keys: "shift+up" },
  Command { id: :drag(:down), label: "Drag down", keys: "shift+down" },
  Command { id: :zoom_in, label: "Zoom in", keys: "=" },
  Command { id: :zoom_out, label: "Zoom out", keys: "-" },
  Command { id: :reset_view, label: "Reset the view", keys: "0" },
  Command { id: :help, label: "How it works", keys: "?" },
]

// A drag by the keys lasts only while Shift is held, so Undo has to work with it down.
pub fn commands_now() -> List<Command<Request>> {
  if not play.holder.is_holding() { return commands }
  commands + [Command { id: Request.undo, label: "Undo", keys: "mod+shift+z" }]
}

pub fn obey(request: Request) {
  match request {
    :choose(tool) => play.choose(tool)
    :undo => interrupt_for(() => play.undo())
    :first_layout => interrupt_for(() => play.put_back_first_layout())
    :orders => dialogs.show_board(true)
    :open(order) => {
      interrupt_for(() => play.open(order))
      dialogs.show_board(false)
    }
    :start => interrupt_for(() => play.start())
    :stop => interrupt_for(() => play.return_to_planning())
    :set_pace(pace) => viewing.set_pace(pace)
    :toss_beans => play.toss_beans(0)
    :hide_on_tray => play.hide_on_tray()
    :peek => viewing.toggle_peeking()
    :pause => viewing.toggle_pause()
    :reset_view => viewing.reset_view()
    :help => dialogs.show_help(true)
    :steer(arrow) => crosshair.steer(arrow, false)
    :drag(arrow) => crosshair.steer(arrow, true)
    :zoom_in => crosshair.zoom_in()
    :zoom_out => crosshair.zoom_out()
  }
}
