import icons { Icon }
import widgets/dialog
import widgets/shortcuts
import widgets/toasts
import widgets/tooltips
import ./audio/synth { Synth }
import ./audio/tones
import ./rules/weather { Weather }
import ./rules/world { World }
import ./scene/scene { Scene }
import ./state/gestures
import ./state/history
import ./state/outdoors
import ./state/workshop
import ./views/forecast_panel { ForecastPanel }
import ./views/listen { ListenControls }
import ./views/memory { Memory }
import ./views/spinner { Spinner }
import ./views/toolbar { Toolbar }
import ./views/wheel_card { WheelCard }

// A drip's sound begins only when the synthesizer is told of a drip.
claim never uses tones.barrel_drip except [Synth.follow]
claim never uses tones.bucket_drip except [Synth.follow]

// Only a skip goes around the wheels, and only Spin now starts a spin early.
claim never uses World.begin_spell except [World.tick, outdoors.skip_to]
claim never uses World.start_spin except [World.spin_if_due, outdoors.spin_now]

// Wheels and lengths that someone has made aren't replaced unless they agree.
claim before workshop.replace_climate(next) {
  workshop.preset is not none or next == workshop.climate or dialog.confirm returned true
}

type Shortcut = undo | redo

const commands = [
  shortcuts.Command { id: Shortcut.undo, label: "Undo", keys: "mod+z" },
  shortcuts.Command { id: Shortcut.redo, label: "Redo", keys: "mod+shift+z" },
]

var is_reading = false
var keys = shortcuts.Listener()

fn press(event: KeyEvent) {
  // While the wheels are put away, no key saves a change to them.
  claim if old @is_reading { history.save never called }

  if @is_reading { return }
  match @keys.press(event, commands) {
    some(:undo) => workshop.undo_change()
    some(:redo) => workshop.redo_change()
    none => if event.key == "Escape" { gestures.cancel_stroke() }
  }
}

// A wheel that's put away in the middle of a stroke would never hear the finger lift.
fn toggle_reading() {
  gestures.cancel_stroke()
  @is_reading = not @is_reading
}

view Page() {
  <main class="dark" on.keydown={press(event)}>
    <div class="window" class.whole={@is_reading}>
      <Scene/>
      <Masthead/>
      <Spinner/>
      <Memory/>
    </div>
    if not @is_reading { <Desk/> }
    <dialog.ConfirmDialog/>
    <toasts.ToastList/>
    <tooltips.Tooltips/>
  </main>
}

view Masthead() {
  <header>
    <h1>"The Forecaster’s Wheels"</h1>
    if not @is_reading {
      <p>"Paint the odds of what follows what, and listen to the weather they make."</p>
    }
    <ListenControls/>
    <button class="small" on.click={toggle_reading()}>
      if @is_reading {
        <Icon name={icons.paintbrush}/>"Back to the wheels"
      } else {
        <Icon name={icons.book_open}/>"Just the view"
      }
    </button>
  </header>
}

view Desk() {
  <div class="desk">
    <Toolbar/>
    for weather in Weather.all { <WheelCard weather={weather}/> }
    <ForecastPanel/>
  </div>
}
