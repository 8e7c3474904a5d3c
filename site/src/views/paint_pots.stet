import icons { Icon }
import ../rules/weather { Weather }
import ../state/gestures
import ./symbols { WeatherIcon }

pub view PaintPots() {
  <div class="paint-pots">
    <div class="pots" role="group" aria-label="Tools">
      <button
        class="plain"
        aria-label="Move pegs"
        data-tip="Move pegs"
        aria-pressed={gestures.brush is none}
        on.click={gestures.choose_brush(none)}
      >
        <Icon name={icons.hand}/>
      </button>
      for weather in Weather.all {
        <button
          class="plain"
          data-weather={weather.name}
          aria-label="Paint {weather.name}"
          data-tip="Paint {weather.name}"
          aria-pressed={gestures.brush == weather}
          on.click={gestures.choose_brush(weather)}
        >
          <WeatherIcon weather={weather}/>
        </button>
      }
    </div>
    <p>
      match gestures.brush {
        some(weather) => "Sweep round any wheel to paint it with {weather.name}."
        none => "Drag a wheel’s pegs, or dip into a paint pot."
      }
    </p>
  </div>
}
