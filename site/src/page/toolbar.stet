// The controls along the bottom of the window.
import icons { Icon }
import ../life/dusk
import ./sun

pub view Toolbar() {
  <footer class="toolbar">
    <div class="bar"><SunControls/></div>
  </footer>
}

view SunControls() {
  live percent = (sun.dusk * 100).to_int_clamped(0, 100)

  <div class="sun">
    <label>
      <span class="hour">{dusk.name(sun.dusk)}</span>
      <input
        type="range"
        aria-label="Lower the sun"
        min="0"
        max="100"
        value={@percent}
        on.input={sun.move_to(F32(value) / 100)}
      />
    </label>
    if sun.is_dark {
      <button class="primary" on.click={sun.rise()}><Icon name={icons.sunrise}/>"Morning"</button>
    } else {
      <button aria-pressed={sun.course == :held} on.click={sun.hold_or_release()}>
        <Icon name={icons.pause}/>"Hold sun"
      </button>
    }
  </div>
}
