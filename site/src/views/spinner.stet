// The current weather's wheel, which spins to pick the next.
import page
import ../rules/rim { Rim }
import ../rules/weather { Weather }
import ../rules/wheel { Slot, Wheel }
import ../rules/wording { time_text }
import ../rules/world { Landing, World }
import ../rules/yard { ticks_per_second }
import ../state/outdoors
import ../state/preferences
import ../state/workshop
import ./face { Face, Hub, degrees_per_slot }

// A wheel stays up for a moment after it stops, so that one can see where it landed.
live fresh_landing: Landing? = if outdoors.world.spin is none
    and outdoors.world.age < 2 * ticks_per_second {
  outdoors.world.landing
} else {
  none
}

live has_no_way_out = workshop.climate.has_no_way_out(outdoors.weather)

live spin_tip: Text = if @has_no_way_out {
  "This wheel has only {outdoors.weather.name}"
} else {
  "Spin for a change of weather"
}

var is_tip_closing = false

// A tip keeps the words that it opened with. It opens again if the button has none for a moment.
task renew_tip {
  restart on @spin_tip

  @is_tip_closing = page.exists(".plaque button:hover, .plaque button:focus")
  if @is_tip_closing { await sleep(50ms) }
  @is_tip_closing = false
}

fn caption() -> Text {
  if outdoors.world.spin is not none { return "Spinning…" }
  if @fresh_landing is not none { return "It lands on {outdoors.weather.name}" }
  seconds = outdoors.world.seconds_until_spin(workshop.climate, preferences.beat)
  "{outdoors.weather.label} · spins in {time_text(seconds)}"
}

// Three whole turns, less what it takes to leave the middle of the slot under the pointer.
fn degrees_to(slot: Slot?) -> F64 {
  slot.map(it => 1080.0 - (F64(it) + 0.5) * degrees_per_slot) else 0.0
}

pub view Spinner() {
  <div class="spinner-stand">
    <svg viewBox="-60 -66 120 126" aria-hidden="true">
      if @fresh_landing is some(landing) {
        <Disc weather={landing.from} wheel={landing.wheel} stop={landing.slot}/>
      } else {
        <g class="arriving" class.turning={outdoors.world.spin is not none}>
          <Disc
            weather={outdoors.weather}
            wheel={workshop.climate.wheel(outdoors.weather)}
            stop={outdoors.world.spin?.slot(workshop.climate, outdoors.weather)}
          />
        </g>
      }
      <path class="pointer" d="M0 -43 L-5.5 -56 A6 6 0 1 1 5.5 -56 Z"/>
    </svg>
    if @has_no_way_out { <strong class="no-way-out">"No way out"</strong> }
    <div class="plaque">
      <p id="spin-caption">{caption()}</p>
      <button
        class="small"
        data-tip={if not @is_tip_closing { @spin_tip }}
        aria-disabled={outdoors.world.spin is not none}
        on.click={outdoors.spin_now()}
      >
        "Spin now"
      </button>
    </div>
  </div>
}

view Disc(weather: Weather, wheel: Wheel, stop: Slot?) {
  <g class="disc" style.rotate="{degrees_to(stop)}deg"><Face rim={Rim(wheel)}/></g>
  <Hub weather={weather}/>
}
