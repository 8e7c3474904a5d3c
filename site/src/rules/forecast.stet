// The long-run forecast for a climate, from the weather that it starts in.
import ./climate { Climate }
import ./forests { weigh_forests }
import ./long_run_spells { are_shares_of_spells }
import ./long_run_time { is_share_of_time }
import ./spell_shares { SpellShares }
import ./time_shares { Share, share_of_time }
import ./weather { Weather }

pub type Forecast {
  // The five weathers' shares of the time, in order, which are the figures on show.
  pub readonly time: List<Share>,
  // If the wheels could end in one trap or another, each one's part of these is the chance of that.
  pub readonly spells: SpellShares,
}

pub fn Forecast.new(climate: Climate, start: Weather) -> Forecast {
  claim result.time.size == 5 and every weather: Weather {
    share = result.time[Int(weather)]
    is_share_of_time(climate, start, weather, share.part, share.whole)
  }

  claim are_shares_of_spells(climate, start, result.spells.parts)

  // Weather that can't be reached has no share of either.
  claim every weather: Weather {
    if not climate.reach(start).has(weather) {
      result.time[Int(weather)].part == 0 and result.spells.part(weather) == 0
    }
  }

  forests = weigh_forests(climate)
  Forecast {
    time: Weather.all.map(weather => share_of_time(climate, forests, start, weather)),
    spells: SpellShares(climate, forests, start),
  }
}
