// The buttons along the bottom of the page, and the keys.
import icons { Icon }
import widgets/shortcuts { Command }
import ../commission { Phase }
import ../floor/layout { Kind, belt_price }
import ../hand { Tool }
import ../play { Arrow }
import ../viewing { Pace }
import ./dialogs

pub type Request =
  | choose(Tool)
  | undo
  | first_layout
  | orders
  | start
  | stop
  | set_pace(Pace)
  | pause
  | reset_view
  | toss_beans
  | hide_on_tray
  | peek
  | help
  | steer(Arrow)
  | drag(Arrow)
  | zoom_in
  | zoom_out

// Whether it goes on for as long as its key is held.
pub fn Request.repeats(self) -> Bool { self is :steer(_) | :drag(_) | :zoom_in | :zoom_out }

pub const commands: List<Command<Request>> = [
  Command { id: :choose(:move), label: "Move", keys: "escape" },
  Command { id: :choose(:build(:loader)), label: "Loader", keys: "l" },
  Command { id: :choose(:build(:scale)), label: "Scale", keys: "s" },
  Command { id: :choose(:build(:divider)), label: "Divider", keys: "d" },
  Command { id: :choose(:belt), label: "Belt", keys: "b" },
  Command { id: :choose(:remove), label: "Remove", keys: "x" },
  Command { id: :undo, label: "Undo", keys: "mod+z" },
  Command { id: :first_layout, label: "First layout" },
  Command { id: :orders, label: "Orders", keys: "o" },
  Command { id: :start, label: "Start", keys: "r" },
  Command { id: :stop, label: "Stop", keys: "q" },
  Command { id: :toss_beans, label: "Toss in beans", keys: "t" },
  Command { id: :hide_on_tray, label: "Hide a bean", keys: "h" },
  Command { id: :peek, label: "Peek at the beans", keys: "k" },
  Command { id: :pause, label: "Pause", keys: "p" },
  Command { id: :set_pace(:slow), label: "Slow", keys: "1" },
  Command { id: :set_pace(:normal), label: "Normal speed", keys: "2" },
  Command { id: :set_pace(:fast), label: "Fast", keys: "3" },
  Command { id: :steer(:left), label: "Crosshair left", keys: "left" },
  Command { id: :steer(:right), label: "Crosshair right", keys: "right" },
  Command { id: :steer(:up), label: "Crosshair up", keys: "up" },
  Command { id: :steer(:down), label: "Crosshair down", keys: "down" },
  Command { id: :drag(:left), label: "Drag left", keys: "shift+left" },
  Command { id: :drag(:right), label: "Drag right", keys: "shift+right" },
  Command { id: :drag(:up), label: "Drag up", keys: "shift+up" },
  Command { id: :drag(:down), label: "Drag down", keys: "shift+down" },
  Command { id: :zoom_in, label: "Zoom in", keys: "=" },
  Command { id: :zoom_out, label: "Zoom out", keys: "-" },
  Command { id: :reset_view, label: "Reset the view", keys: "0" },
  Command { id: :help, label: "How it works", keys: "?" },
]

// A drag by the keys lasts only while Shift is held, so Undo has to work with it down.
pub fn commands_now() -> List<Command<Request>> {
  if not play.holder.is_holding() { return commands }
  commands + [Command { id: Request.undo, label: "Undo", keys: "mod+shift+z" }]
}

pub fn obey(request: Request) {
  match request {
    :choose(tool) => play.choose(tool)
    :undo => play.undo()
    :first_layout => play.put_back_first_layout()
    :orders => dialogs.show_board(true)
    :start => play.start()
    :stop => play.return_to_planning()
    :set_pace(pace) => viewing.set_pace(pace)
    :toss_beans => play.toss_beans(0)
    :hide_on_tray => play.hide_on_tray()
    :peek => viewing.toggle_peeking()
    :pause => viewing.toggle_pause()
    :reset_view => viewing.reset_view()
    :help => dialogs.show_help(true)
    :steer(arrow) => play.steer(arrow, false)
    :drag(arrow) => play.steer(arrow, true)
    :zoom_in => play.zoom_in()
    :zoom_out => play.zoom_out()
  }
}

fn hint_for(tool: Tool) -> Text {
  match tool {
    :move => "Add machines and belts to finish sooner. Drag a machine to move it, or tap a tray to follow it."
    :build(kind) => "Tap the floor to set down a {kind.noun}."
    :belt =>
      "Drag from one machine to the next: loader to scale, scale to divider, and back to a scale."
    :remove => "Tap a machine or a belt to take it away. Its trays are carried to another."
  }
}

fn hint_in_order(phase: Phase, tool: Tool) -> Text {
  if phase == :running {
    return "The layout stays as it is during a run. Tap a tray to follow it."
  }

  if phase == :finished {
    return "Each tag shows how much of the run its machine spent working."
  }

  match tool {
    :move => "Spend your coins on machines and belts, drag the machines into place, and then Start."
    :build(kind) => "Tap the floor to set down a {kind.noun}, for {kind.price} coins."
    :belt => "For {belt_price} coin, drag a belt from a loader to a scale, on to a divider, or back to a scale."
    :remove => "Tap a machine or a belt to take it away, and get its coins back."
  }
}

fn icon_for(kind: Kind) -> icons.Drawing {
  match kind {
    :loader => icons.layout_grid
    :scale => icons.scale
    :divider => icons.slice
  }
}

pub view Hint() {
  tool = play.holder.tool

  <p class="hint">
    {if play.phase is some(phase) { hint_in_order(phase, tool) } else { hint_for(tool) }}
  </p>
}

pub view Tools() {
  <div class="bar" role="group" aria-label="Tools">
    <ToolButton tool={:move} icon={icons.hand}/>
    for kind in Kind.all {
      <ToolButton tool={:build(kind)} icon={icon_for(kind)} spare={play.plan.spare(kind)}/>
    }
    <ToolButton tool={:belt} icon={icons.spline}/>
    <ToolButton tool={:remove} icon={icons.eraser}/>
    <hr/>
    if play.phase is some(phase) {
      // It takes the place of the jar, which an order has no use for.
      <TextButton class="run" request={if phase == :running { :stop } else { :start }}/>
    } else {
      <IconButton request={:toss_beans} icon={icons.bean}>
        <small class="beans spare">"{play.bakery.festival.spare_beans.beans_left()}"</small>
      </IconButton>
    }
    <IconButton request={:peek} icon={icons.eye} is_on={viewing.is_peeking}/>
  </div>
}

pub view Controls() {
  <div class="bar" role="group" aria-label="Controls">
    <IconButton request={:orders} icon={icons.medal}>
      <span class="orders">"Orders"</span>
    </IconButton>
    <IconButton request={:undo} icon={icons.undo_2} is_disabled={not play.can_undo}/>
    <IconButton request={:first_layout} icon={icons.house}/>
    <IconButton request={:pause} icon={icons.pause} is_on={viewing.is_paused}/>
    <IconButton request={:set_pace(:slow)} icon={icons.turtle} is_on={viewing.runs_at(:slow)}/>
    <IconButton request={:set_pace(:normal)} icon={icons.play} is_on={viewing.runs_at(:normal)}/>
    <IconButton request={:set_pace(:fast)} icon={icons.rabbit} is_on={viewing.runs_at(:fast)}/>
    <IconButton request={:reset_view} icon={icons.maximize}/>
    <IconButton request={:help} icon={icons.circle_question_mark}/>
  </div>
}

fn command_for(request: Request) -> Command<Request> {
  commands.first_where(command => command.id == request) else panic("every button has a command")
}

view ToolButton(tool: Tool, icon: icons.Drawing, spare: Int? = none) {
  <IconButton request={:choose(tool)} icon={icon} is_on={play.holder.tool == tool}>
    <span class="name">{command_for(:choose(tool)).label}</span>
    if spare is some(count) { <small class="spare">"{count}"</small> }
  </IconButton>
}

pub view TextButton(request: Request, ...button) {
  command = command_for(request)

  <button data-tip={command.label} data-tip-keys={command.keys} on.click={obey(request)} ...>
    {command.label}
  </button>
}

view IconButton(
  request: Request,
  icon: icons.Drawing,
  is_on: Bool? = none,
  is_disabled: Bool = false,
  children: view(),
) {
  command = command_for(request)

  <button
    class="ghost"
    aria-label={command.label}
    aria-pressed={is_on}
    disabled={is_disabled}
    data-tip={command.label}
    data-tip-keys={command.keys}
    on.click={obey(request)}
  >
    <Icon name={icon}/>
    children()
  </button>
}
