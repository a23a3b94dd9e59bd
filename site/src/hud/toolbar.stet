// The hint and the buttons along the bottom of the page.
import icons { Icon }
import widgets/shortcuts { Command }
import ../commission { Phase }
import ../floor/layout { Kind, belt_price }
import ../hand { Tool }
import ../input/requests { Request, commands, obey }
import ../play
import ../viewing

fn hint_for(tool: Tool) -> Text {
  match tool {
    :move => "Add machines and belts to finish sooner. Drag a machine to move it, or tap a tray to follow it."
    :build(kind) => "Tap the floor to set down a {kind.noun}."
    :belt =>
      "Drag from one machine to the next: loader to scale, scale to divider, and back to a scale."
    :remove => "Tap a machine or a belt to take it away. Its trays are carried to another."
  }
}

fn hint_in_order(phase: Phase, tool: Tool) -> Text {
  if phase == :running {
    return "The layout stays as it is during a run. Tap a tray to follow it."
  }

  if phase == :finished {
    return "Each tag shows how much of the run its machine spent working."
  }

  match tool {
    :move => "Spend your coins on machines and belts, drag the machines into place, and then Start."
    :build(kind) => "Tap the floor to set down a {kind.noun}, for {kind.price} coins."
    :belt => "For {belt_price} coin, drag a belt from a loader to a scale, on to a divider, or back to a scale."
    :remove => "Tap a machine or a belt to take it away, and get its coins back."
  }
}

fn icon_for(kind: Kind) -> icons.Drawing {
  match kind {
    :loader => icons.layout_grid
    :scale => icons.scale
    :divider => icons.slice
  }
}

pub view Hint() {
  tool = play.holder.tool

  <p class="hint">
    {if play.phase is some(phase) { hint_in_order(phase, tool) } else { hint_for(tool) }}
  </p>
}

pub view Tools() {
  <div class="bar" role="group" aria-label="Tools">
    <ToolButton tool={:move} icon={icons.hand}/>
    for kind in Kind.all {
      <ToolButton tool={:build(kind)} icon={icon_for(kind)} spare={play.plan.spare(kind)}/>
    }
    <ToolButton tool={:belt} icon={icons.spline}/>
    <ToolButton tool={:remove} icon={icons.eraser}/>
    <hr/>
    if play.phase is some(phase) {
      // It takes the place of the jar, which an order has no use for.
      <TextButton class="run" request={if phase == :running { :stop } else { :start }}/>
    } else {
      <IconButton request={:toss_beans} icon={icons.bean}>
        <small class="beans spare">"{play.bakery.festival.spare_beans.beans_left()}"</small>
      </IconButton>
    }
    <IconButton request={:peek} icon={icons.eye} is_on={viewing.is_peeking}/>
  </div>
}

pub view Controls() {
  <div class="bar" role="group" aria-label="Controls">
    <IconButton request={:orders} icon={icons.medal}>
      <span class="orders">"Orders"</span>
    </IconButton>
    <IconButton request={:undo} icon={icons.undo_2} is_disabled={not play.can_undo}/>
    <IconButton request={:first_layout} icon={icons.house}/>
    <IconButton request={:pause} icon={icons.pause} is_on={viewing.is_paused}/>
    <IconButton request={:set_pace(:slow)} icon={icons.turtle} is_on={viewing.runs_at(:slow)}/>
    <IconButton request={:set_pace(:normal)} icon={icons.play} is_on={viewing.runs_at(:normal)}/>
    <IconButton request={:set_pace(:fast)} icon={icons.rabbit} is_on={viewing.runs_at(:fast)}/>
    <IconButton request={:reset_view} icon={icons.maximize}/>
    <IconButton request={:help} icon={icons.circle_question_mark}/>
  </div>
}

fn command_for(request: Request) -> Command<Request> {
  commands.first_where(command => command.id == request) else panic("every button has a command")
}

view ToolButton(tool: Tool, icon: icons.Drawing, spare: Int? = none) {
  <IconButton request={:choose(tool)} icon={icon} is_on={play.holder.tool == tool}>
    <span class="name">{command_for(:choose(tool)).label}</span>
    if spare is some(count) { <small class="spare">"{count}"</small> }
  </IconButton>
}

pub view TextButton(request: Request, ...button) {
  command = command_for(request)

  <button data-tip={command.label} data-tip-keys={command.keys} on.click={obey(request)} ...>
    {command.label}
  </button>
}

view IconButton(
  request: Request,
  icon: icons.Drawing,
  is_on: Bool? = none,
  is_disabled: Bool = false,
  children: view(),
) {
  command = command_for(request)

  <button
    class="ghost"
    aria-label={command.label}
    aria-pressed={is_on}
    disabled={is_disabled}
    data-tip={command.label}
    data-tip-keys={command.keys}
    on.click={obey(request)}
  >
    <Icon name={icon}/>
    children()
  </button>
}
