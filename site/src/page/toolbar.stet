// The controls along the bottom of the window.
import icons { Icon }
import widgets/menus
import ../life/dusk
import ../life/plans { Plan }
import ./keys
import ./sun
import ./tools { Tool }
import ./watching
import ./world

pub view Toolbar() {
  <footer class="toolbar">
    <div class="hints">
      if world.tally.out_of_reach + world.tally.ramps_out_of_reach > 0 {
        <p class="hint out-of-reach">
          <span class="dashes"></span>
          "Dashed timber is out of reach. Join it to the floor with a ramp or more rails."
        </p>
      }
      if keys.is_aiming {
        <p class="hint">
          "Arrows aim, in small steps with Shift. Enter taps, and Space begins and ends a drag."
        </p>
      }
      <p class="hint">{tools.chosen.hint}</p>
    </div>
    <div class="bar">
      <div class="segmented" role="group" aria-label="Tools">
        for tool in Tool.all {
          <button aria-pressed={tools.chosen == tool} on.click={tools.choose(tool)}>
            <ToolIcon tool={tool}/>{tool.title}
          </button>
        }
      </div>
      <PlanMenu/>
      <button
        aria-label="Undo"
        aria-keyshortcuts="Control+Z Meta+Z"
        disabled={not world.can_undo}
        on.click={world.undo()}
      >
        <Icon name={icons.undo_2}/><span class="optional">"Undo"</span>
      </button>
      <button aria-label="Follow a ripple" on.click={watching.follow_ripple()}>
        <Icon name={icons.zap}/><span class="optional">"Follow a ripple"</span>
      </button>
      <SunControls/>
    </div>
  </footer>
}

view ToolIcon(tool: Tool) {
  match tool {
    :look => <Icon name={icons.hand}/>
    :rails => <Icon name={icons.menu}/>
    :ramp => <Icon name={icons.triangle_right}/>
    :saw => <Icon name={icons.axe}/>
    :grain => <Icon name={icons.wheat}/>
  }
}

view PlanMenu() {
  <menus.Menu aria-label="Rebuild">
    view label() {
      <Icon name={icons.warehouse}/><span class="optional">"Rebuild"</span>
    }
    for plan in Plan.all {
      <menus.MenuItem on.click={world.rebuild(plan)}>{plan.title}</menus.MenuItem>
    }
  </menus.Menu>
}

view SunControls() {
  live percent = dusk.to_percent(sun.dusk)

  <div class="sun">
    <label>
      <span class="hour">{dusk.name(sun.dusk)}</span>
      <input
        type="range"
        aria-label="Lower the sun"
        min="0"
        max="100"
        value={@percent}
        on.input={sun.move_to(dusk.from_percent(value))}
      />
    </label>
    if sun.is_dark {
      <button class="primary" on.click={sun.rise(event)}>
        <Icon name={icons.sunrise}/>"Morning"
      </button>
    } else {
      <button aria-pressed={sun.is_held} on.click={sun.hold_or_release(event)}>
        <Icon name={icons.pause}/>"Hold sun"
      </button>
    }
  </div>
}
