// The buttons along the bottom of the page, and the keys.
import icons { Icon }
import widgets/shortcuts { Command }
import ../floor/layout { Kind }
import ../hand { Tool }
import ../play { Arrow, Pace }

pub type Order =
  | choose(Tool)
  | undo
  | first_layout
  | set_pace(Pace)
  | pause
  | reset_view
  | toss_beans
  | peek
  | help
  | steer(Arrow)
  | drag(Arrow)
  | zoom_in
  | zoom_out

// Whether it goes on for as long as its key is held.
pub fn Order.repeats(self) -> Bool { self is :steer(_) | :drag(_) | :zoom_in | :zoom_out }

pub const commands: List<Command<Order>> = [
  Command { id: :choose(:move), label: "Move", keys: "escape" },
  Command { id: :choose(:build(:loader)), label: "Loader", keys: "l" },
  Command { id: :choose(:build(:scale)), label: "Scale", keys: "s" },
  Command { id: :choose(:build(:divider)), label: "Divider", keys: "d" },
  Command { id: :choose(:belt), label: "Belt", keys: "b" },
  Command { id: :choose(:remove), label: "Remove", keys: "x" },
  Command { id: :undo, label: "Undo", keys: "mod+z" },
  Command { id: :first_layout, label: "First layout" },
  Command { id: :toss_beans, label: "Toss in beans", keys: "t" },
  Command { id: :peek, label: "Peek at the beans", keys: "k" },
  Command { id: :pause, label: "Pause", keys: "p" },
  Command { id: :set_pace(:slow), label: "Slow", keys: "1" },
  Command { id: :set_pace(:normal), label: "Normal speed", keys: "2" },
  Command { id: :set_pace(:fast), label: "Fast", keys: "3" },
  Command { id: :steer(:left), label: "Crosshair left", keys: "left" },
  Command { id: :steer(:right), label: "Crosshair right", keys: "right" },
  Command { id: :steer(:up), label: "Crosshair up", keys: "up" },
  Command { id: :steer(:down), label: "Crosshair down", keys: "down" },
  Command { id: :drag(:left), label: "Drag left", keys: "shift+left" },
  Command { id: :drag(:right), label: "Drag right", keys: "shift+right" },
  Command { id: :drag(:up), label: "Drag up", keys: "shift+up" },
  Command { id: :drag(:down), label: "Drag down", keys: "shift+down" },
  Command { id: :zoom_in, label: "Zoom in", keys: "=" },
  Command { id: :zoom_out, label: "Zoom out", keys: "-" },
  Command { id: :reset_view, label: "Reset the view", keys: "0" },
  Command { id: :help, label: "How it works", keys: "?" },
]

// A drag by the keys lasts only while Shift is held, so Undo has to work with it down.
pub fn commands_now() -> List<Command<Order>> {
  if not play.holder.is_holding() { return commands }
  commands + [Command { id: Order.undo, label: "Undo", keys: "mod+shift+z" }]
}

pub fn obey(order: Order) {
  match order {
    :choose(tool) => play.choose(tool)
    :undo => play.undo()
    :first_layout => play.put_back_first_layout()
    :set_pace(pace) => play.set_pace(pace)
    :toss_beans => play.toss_beans(0)
    :peek => play.toggle_peeking()
    :pause => play.toggle_pause()
    :reset_view => play.reset_view()
    :help => play.show_help(true)
    :steer(arrow) => play.steer(arrow, false)
    :drag(arrow) => play.steer(arrow, true)
    :zoom_in => play.zoom_in()
    :zoom_out => play.zoom_out()
  }
}

fn hint_for(tool: Tool) -> Text {
  match tool {
    :move => "Add machines and belts to finish sooner. Drag a machine to move it, or tap a tray to follow it."
    :build(kind) => "Tap the floor to set down a {kind.noun}."
    :belt =>
      "Drag from one machine to the next: loader to scale, scale to divider, and back to a scale."
    :remove => "Tap a machine or a belt to take it away. Its trays are carried to another."
  }
}

fn icon_for(kind: Kind) -> icons.Drawing {
  match kind {
    :loader => icons.layout_grid
    :scale => icons.scale
    :divider => icons.slice
  }
}

pub view Hint() {
  <p class="hint">{hint_for(play.holder.tool)}</p>
}

pub view Tools() {
  <div class="bar" role="group" aria-label="Tools">
    <ToolButton tool={:move} icon={icons.hand}/>
    for kind in Kind.all {
      <ToolButton
        tool={:build(kind)}
        icon={icon_for(kind)}
        spare={play.bakery.shown().factory.layout.spare(kind)}
      />
    }
    <ToolButton tool={:belt} icon={icons.spline}/>
    <ToolButton tool={:remove} icon={icons.eraser}/>
    <hr/>
    <IconButton order={:toss_beans} icon={icons.bean}>
      <small class="beans spare">"{play.bakery.shown().spare_beans.beans_left()}"</small>
    </IconButton>
    <IconButton order={:peek} icon={icons.eye} is_on={play.is_peeking}/>
  </div>
}

pub view Controls() {
  <div class="bar" role="group" aria-label="Controls">
    <IconButton order={:undo} icon={icons.undo_2} is_disabled={not play.bakery.floor().can_undo()}/>
    <IconButton order={:first_layout} icon={icons.house}/>
    <IconButton order={:pause} icon={icons.pause} is_on={play.is_paused}/>
    <IconButton order={:set_pace(:slow)} icon={icons.turtle} is_on={play.runs_at(:slow)}/>
    <IconButton order={:set_pace(:normal)} icon={icons.play} is_on={play.runs_at(:normal)}/>
    <IconButton order={:set_pace(:fast)} icon={icons.rabbit} is_on={play.runs_at(:fast)}/>
    <IconButton order={:reset_view} icon={icons.maximize}/>
    <IconButton order={:help} icon={icons.circle_question_mark}/>
  </div>
}

fn command_for(order: Order) -> Command<Order> {
  commands.first_where(command => command.id == order) else panic("every button has a command")
}

view ToolButton(tool: Tool, icon: icons.Drawing, spare: Int? = none) {
  <IconButton order={:choose(tool)} icon={icon} is_on={play.holder.tool == tool}>
    <span class="name">{command_for(:choose(tool)).label}</span>
    if spare is some(count) { <small class="spare">"{count}"</small> }
  </IconButton>
}

view IconButton(
  order: Order,
  icon: icons.Drawing,
  is_on: Bool? = none,
  is_disabled: Bool = false,
  children: view(),
) {
  command = command_for(order)

  <button
    class="ghost"
    aria-label={command.label}
    aria-pressed={is_on}
    disabled={is_disabled}
    data-tip={command.label}
    data-tip-keys={command.keys}
    on.click={obey(order)}
  >
    <Icon name={icon}/>
    children()
  </button>
}
