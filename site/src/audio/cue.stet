import ../rules/weather { Weather }
import ../rules/wheel { Percent }
import ../rules/world { World }
import ../rules/yard { Flock, fraction }

// What the synthesizer is told of the world. Drips and thunderclaps are running totals, so a cue
// that's sent twice can't sound one twice.
pub data Cue {
  weather: Weather,
  volume: Percent,
  wetness: F64 = 0.0,
  snow: F64 = 0.0,
  birds: Flock = 0,
  roof_drips: Int = 0,
  porch_drips: Int = 0,
  thunderclaps: Int = 0,
}

pub fn cue_for(world: World, volume: Percent) -> Cue {
  claim result.weather == world.weather and result.volume == volume
  claim result.roof_drips == world.yard.roof_gutter.dripped
  claim result.porch_drips == world.yard.porch_gutter.dripped
  claim result.birds == world.yard.birds

  yard = world.yard
  Cue {
    weather: world.weather,
    volume,
    wetness: fraction(yard.wetness),
    snow: fraction(yard.snow),
    birds: yard.birds,
    roof_drips: yard.roof_gutter.dripped,
    porch_drips: yard.porch_gutter.dripped,
    thunderclaps: world.thunderclaps,
  }
}
