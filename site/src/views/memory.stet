// The recent weather, and what the yard remembers of it.
import ../rules/yard { Level, Yard, full_level, is_quiet, whole_flock }
import ../rules/weather { Weather }
import ../state/outdoors
import ./symbols { WeatherIcon }

table ground_words(wetness: Level) -> Str {
  0         => "dry"
  1..=349   => "damp"
  350..=749 => "wet"
  else      => "sodden"
}

table snow_words(snow: Level) -> Str {
  0         => "none"
  1..=299   => "a dusting"
  300..=749 => "a blanket"
  else      => "deep"
}

fn bird_words(birds: Int, weather: Weather) -> Text {
  if birds > 0 {
    return "{birds} {if is_quiet(weather) { "singing" } else { "leaving" }}"
  }

  if is_quiet(weather) { "still wary" } else { "sheltering" }
}

pub view Memory() {
  yard = outdoors.world.yard
  capacity = yard.roof_gutter.capacity + yard.porch_gutter.capacity

  <div class="memory">
    <dl>
      <Gauge
        name="Gutters"
        words={yard.gutter_water().with_noun("drop", "drops")}
        amount={yard.gutter_water()}
        full={capacity}
        paint={:drizzle}
      />
      <Gauge
        name="Ground"
        words={ground_words(yard.wetness)}
        amount={yard.wetness}
        full={full_level}
        paint={:wind}
      />
      <Gauge
        name="Snow"
        words={snow_words(yard.snow)}
        amount={yard.snow}
        full={full_level}
        paint={:snow}
      />
      <Gauge
        name="Birds"
        words={bird_words(yard.birds, outdoors.weather)}
        amount={yard.birds}
        full={whole_flock}
        paint={:sun}
      />
    </dl>
    <div class="lately">
      "Lately"
      for i, weather in outdoors.world.past + [outdoors.weather] key i {
        <span role="img" aria-label={weather.label} data-weather={weather.name}>
          <WeatherIcon weather={weather}/>
        </span>
      }
    </div>
  </div>
}

view Gauge(name: Str, words: Str, amount: Int, full: Int, paint: Weather) {
  <div class="gauge" data-weather={paint.name} style.--filled="{100 * amount / full}%">
    <dt>{name}</dt>
    <dd>{words}</dd>
  </div>
}
