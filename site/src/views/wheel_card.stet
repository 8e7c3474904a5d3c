// One weather's wheel, with a slider for each of its wedges and one for its length.
import icons { Icon }
import math { tau }
import ../rules/climate { longest_length }
import ../rules/weather { Weather }
import ../rules/wording { time_text }
import ../rules/world { spell_seconds }
import ../state/gestures
import ../state/outdoors
import ../state/preferences
import ../state/workshop
import ./face { Face, Hub }
import ./slider { Slider }

pub view WheelCard(weather: Weather) {
  live is_current = outdoors.weather == weather
  live hint = if @is_current { "Now it’s {weather.name}" } else { "Skip to {weather.name}" }

  <section
    class="wheel-card"
    class.current={@is_current}
    id="after-{weather.name}"
    data-weather={weather.name}
    aria-label="After {weather.name}"
  >
    <header>
      <h2>"After {weather.name}"</h2>
      <button
        class="plain"
        aria-label={@hint}
        data-tip={@hint}
        on.click={outdoors.skip_to(weather)}
      >
        if @is_current { "Now" } else { <Icon name={icons.skip_forward}/> }
      </button>
    </header>
    <PaintableWheel weather={weather}/>
    <div class="sliders">
      for next in Weather.all { <WedgeSlider from={weather} to={next}/> }
    </div>
    <LengthSlider weather={weather}/>
  </section>
}

// Where the pointer is round the wheel, in slots. Over the hub a small move would swing that
// wildly, so there it's none.
fn position_of(event: PointerEvent) -> F64? {
  (x, y) = (event.x / event.width - 0.5, event.y / event.height - 0.5)
  if x.hypot(y) < 0.1 { return none }
  (x.atan2(-y) * 100.0 / tau).floor_mod(100.0)
}

view PaintableWheel(weather: Weather) {
  <svg
    class="wheel"
    class.brushing={gestures.brush is not none}
    viewBox="-60 -60 120 120"
    role="img"
    aria-label="The {weather.name} wheel"
    on.pointerdown={
      if event.button == 0 and position_of(event) is some(position) {
        gestures.begin_stroke(event.id, weather, position)
      }
    }
    on.pointermove={
      if position_of(event) is some(position) { gestures.move_stroke(event.id, position) }
    }
    on.pointerup={gestures.finish_stroke(event.id)}
    on.pointercancel={gestures.cancel_stroke_of(event.id)}
  >
    <Face rim={gestures.rim_of(weather)}/>
    <Hub weather={weather}/>
    if workshop.climate.has_no_way_out(weather) {
      <g class="no-way-out">
        <rect x="-31" y="-36" width="62" height="16" rx="5"/>
        <text y="-24.5">"No way out"</text>
      </g>
    }
  </svg>
}

view WedgeSlider(from: Weather, to: Weather) {
  live size = workshop.climate.odds(from, to)

  <div class="slider" class.zero={@size == 0} data-weather={to.name}>
    <span>{to.label}</span>
    <Slider
      class="track"
      min="0"
      max="100"
      aria-label="{to.label} after {from.name}"
      style.--filled="{@size}%"
      level={@size}
      on.slide={gestures.slide_to(:wedge(from, to), value)}
      on.release={gestures.end_slide(:wedge(from, to))}
    />
    <b>{@size}</b>
  </div>
}

view LengthSlider(weather: Weather) {
  live length = workshop.climate.length(weather)
  live beats = @length.with_noun("beat", "beats")
  live time = time_text(spell_seconds(workshop.climate, preferences.beat, weather))

  <div class="length">
    <span>"Lasts {@beats}"</span>
    <b>{@time}</b>
    <Slider
      class="track"
      min="1"
      max={longest_length}
      aria-label="Length of {weather.name}"
      aria-valuetext="{@beats}, {@time}"
      style.--filled="{100 * (@length - 1) / (longest_length - 1)}%"
      level={@length}
      on.slide={gestures.slide_to(:length(weather), value)}
      on.release={gestures.end_slide(:length(weather))}
    />
  </div>
}
