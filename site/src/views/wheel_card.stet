// One weather's wheel, with a slider for each of its wedges.
import ../rules/rim { Rim }
import ../rules/weather { Weather }
import ../state/workshop
import ./face { Face, Hub }

pub view WheelCard(weather: Weather) {
  <section
    class="wheel-card"
    id="after-{weather.name}"
    data-weather={weather.name}
    aria-label="After {weather.name}"
  >
    <header>
      <h3>"After {weather.name}"</h3>
    </header>
    <svg class="wheel" viewBox="-60 -60 120 120" role="img" aria-label="The {weather.name} wheel">
      <Face rim={Rim(workshop.climate.wheel(weather))}/>
      <Hub weather={weather}/>
    </svg>
    <div class="sliders">
      for next in Weather.all { <WedgeSlider from={weather} to={next}/> }
    </div>
  </section>
}

view WedgeSlider(from: Weather, to: Weather) {
  live size = workshop.climate.odds(from, to)

  <div class="slider" class.zero={@size == 0} data-weather={to.name}>
    <span>{to.label}</span>
    <input
      type="range"
      min="0"
      max="100"
      aria-label="{to.label} after {from.name}"
      style.--filled="{@size}%"
      value={@size}
      on.input={workshop.resize(from, to, value)}
    />
    <b>{@size}</b>
  </div>
}
