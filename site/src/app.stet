// The page: the barn fills the window, with a few figures and controls over it.
import browser
import extra/gestures
import extra/zoomable/buttons
import widgets/shortcuts
import widgets/toasts
import ./life/tally { Tally }
import ./page/card { Card }
import ./page/keys
import ./page/lens
import ./page/pointer
import ./page/toolbar { Toolbar }
import ./page/tools
import ./page/viewing
import ./page/watching
import ./page/world

type Shortcut = undo

const commands = [shortcuts.Command { id: Shortcut.undo, label: "Undo", keys: "mod+z" }]

view Page() {
  var listener = shortcuts.Listener()

  <main
    class="dark"
    on.keydown={if @listener.press(event, commands) is some(:undo) { world.undo() }}
  >
    <canvas
      role="img"
      aria-label="An enormous barn at dusk, where ten thousand hens climb ramps to their perches"
      tabindex="0"
      class.panning={tools.chosen == :look}
      on.mount={world.show_on(element)}
      on.pointerdown={pointer.press(event)}
      on.pointermove={pointer.move(event)}
      on.pointerup={pointer.lift(event)}
      on.pointercancel={pointer.cancel(event)}
      on.pointerleave={pointer.leave()}
      on.contextmenu.prevent={}
      on.wheel.prevent={viewing.follow(gestures.wheel(event, always_zooms: true))}
      on.keydown={keys.press(event)}
      on.keyup={if event.key == "Tab" { keys.show_aim() }}
      on.blur={keys.hide_aim()}
    ></canvas>
    <header>
      <h1>"Bedtime for Ten Thousand Hens"</h1>
      if world.has_gpu == false { <p role="alert">"This page needs WebGPU."</p> }
      if world.has_gpu == true { <Figures tally={world.tally}/> }
    </header>
    if world.has_gpu == true {
      <div class="zoom">
        <buttons.Buttons
          can_zoom_in={viewing.lens.zoom < lens.most_zoom}
          can_zoom_out={viewing.lens.zoom > 1}
          on.zoom={viewing.zoom_by(value)}
        />
      </div>
      if watching.profile is some(profile) { <Card profile={profile}/> }
      <Toolbar/>
    }
    <toasts.ToastList/>
  </main>
}

view Figures(tally: Tally) {
  <dl class="figures">
    <div>
      <dt>"Perched"</dt><dd>"{tally.perched.with_commas()} of {tally.perches.with_commas()}"</dd>
    </div>
    <div><dt>"Out of reach"</dt><dd>{tally.out_of_reach.with_commas()}</dd></div>
    <div><dt>"Beside a friend"</dt><dd>{tally.beside_friend.with_commas()}</dd></div>
    <div><dt>"On ramps"</dt><dd>{tally.climbing.with_commas()}</dd></div>
    <div><dt>"On the floor"</dt><dd>{tally.on_floor.with_commas()}</dd></div>
    <div><dt>"Contests"</dt><dd>{tally.contests.with_commas()}</dd></div>
    <div><dt>"Longest ripple"</dt><dd>{tally.longest_ripple.with_noun("hen", "hens")}</dd></div>
  </dl>
}
