import icons { Icon }
import ../rules/forecast { Forecast }
import ../rules/time_shares { Share, stays_of }
import ../rules/weather { Weather }
import ../rules/wording { absence, percent_text, stays_text, trap_outlook, trap_warning }
import ../state/outdoors
import ../state/preferences
import ../state/workshop
import ./symbols { WeatherIcon }

live forecast = Forecast(workshop.climate, outdoors.weather)
live traps = workshop.climate.traps()
live endings = @traps.count(trap => @forecast.spells.part_in(trap) > 0)

pub view ForecastPanel() {
  <section class="forecast" aria-labelledby="forecast-title">
    <h2 id="forecast-title">"The long-run forecast"</h2>
    <p class="basis">
      "Shares of the time, starting from {outdoors.weather.name}"
      if @endings > 1 { ", averaged over {@endings} possible endings" }
    </p>
    <ul>
      for weather in Weather.all {
        <ShareRow weather={weather} share={@forecast.time[Int(weather)]}/>
      }
    </ul>
    <div class="warnings" role="status">
      for i, trap in @traps key i {
        <p class="trap">
          <Icon name={icons.triangle_alert}/>
          <span>
            <b>{trap_warning(trap)}</b>" {trap_outlook(trap, @forecast.spells, outdoors.weather)}"
          </span>
        </p>
      }
      if @traps.is_empty() {
        <p><Icon name={icons.refresh_cw}/>"Nothing gets stuck. Every weather comes round again."</p>
      }
    </div>
  </section>
}

view ShareRow(weather: Weather, share: Share) {
  live percent = 100.0 * F64(share.part) / F64(share.whole)

  <li data-weather={weather.name}>
    <div class="share">
      <span class="symbol"><WeatherIcon weather={weather}/></span>
      <div>{weather.label}</div>
      if share.part == 0 {
        <div class="absence">{absence(workshop.climate, outdoors.weather, weather)}</div>
      } else {
        <svg class="bar" aria-hidden="true">
          <rect width="{@percent.round_to(1)}%" height="100%"/>
        </svg>
      }
      <div class="figure">{percent_text(share.part, share.whole)}</div>
    </div>
    if share.part > 0 {
      <div class="stays">
        {stays_text(stays_of(workshop.climate, preferences.beat, weather, share))}
      </div>
    }
  </li>
}
