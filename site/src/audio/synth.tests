import ../rules/recipe { Preset }
import ../rules/world { World }
import ./cue { cue_for }
import ./meters { brightness, loudness, record }

// Leaves out the first two seconds, in which the sound fades in.
fn hear(cue: Cue, seconds: Int = 2) -> List<F32> {
  var synth = Synth(cue, 7)
  _ = record(2, (edit block) => synth.fill(edit block))
  record(seconds, (edit block) => synth.fill(edit block))
}

test "every weather can be heard, a storm most of all, and none clips at full volume" {
  recordings = Weather.all.map(weather => hear(Cue { weather, volume: 100 }))
  for samples in recordings {
    expect 0.01 < loudness(samples) <= loudness(recordings[Int(Weather.storm)])
    expect samples.all(sample => sample.abs() < 0.9)
  }
}

test "no volume is silence" {
  expect loudness(hear(Cue { weather: :storm, volume: 0 })) == 0.0
}

test "lying snow makes the same weather duller and softer" {
  bare = hear(Cue { weather: :drizzle, volume: 70 })
  snowy = hear(Cue { weather: :drizzle, volume: 70, snow: 1.0 })
  expect brightness(snowy) < 0.4 * brightness(bare) and loudness(snowy) < 0.6 * loudness(bare)
}

test "the deeper the snow, the more it muffles any weather" {
  weather = each(Weather.sun, Weather.wind, Weather.drizzle, Weather.storm, Weather.snow)
  heard = [0.0, 0.3, 1.0].map(snow => hear(Cue { weather, volume: 70, snow }, seconds: 1))
  expect brightness(heard[0]) > brightness(heard[1]) > brightness(heard[2])
  expect loudness(heard[0]) > loudness(heard[1]) > loudness(heard[2])
}

test "puddles plink only while it rains on wet ground" {
  (rain, wetness) = (each(0.0, 1.0), each(0.0, 1.0))
  var synth = Synth { ..Synth(Cue { weather: :storm, volume: 70, wetness }, 7), rain }
  for _ in 0..100 { synth.improvise(0.01) }
  expect synth.tones.any(tone => tone.seconds < 0.05) == (rain > 0.0 and wetness > 0.0)
}

test "just the birds that are there sing" {
  birds = each(0..6)
  var synth = Synth(Cue { weather: :sun, volume: 70, birds }, 7)
  for _ in 0..1000 { synth.improvise(0.1) }

  // Each bird sings from a place of its own.
  places = synth.tones.filter(tone => tone.shape == :sung).map(tone => tone.pan.bits())
  expect Set.of(places).size == birds
}

test "each drip of the world's gutters is heard once, from when listening begins" {
  climate = Preset.clockwork.climate()
  var world = World()
  for _ in 0..250 { world.tick(climate, :gentle, 0) }
  unheard = world.yard.roof_gutter.dripped + world.yard.porch_gutter.dripped

  var synth = Synth(cue_for(world, 70), 7)
  for _ in 0..200 {
    world.tick(climate, :gentle, 0)
    synth.follow(cue_for(world, 70))
    synth.follow(cue_for(world, 60))
  }

  drips = world.yard.roof_gutter.dripped + world.yard.porch_gutter.dripped
  expect 0 < unheard < drips and synth.tones.size == drips - unheard

  // By now there's been a storm, and ten seconds of snow.
  expect synth.thunder.energy > 0.0
  expect (synth.cue.wetness, synth.cue.snow, synth.cue.birds) == (1.0, 0.35, 0)
}

test "a drip rings out when it lands, and never again" {
  (roof_drips, porch_drips) = each((1, 0), (0, 1))
  cue = Cue { weather: :sun, volume: 70 }
  var synth = Synth(cue, 7)
  synth.follow(Cue { ..cue, roof_drips, porch_drips })

  // Its twin has the same luck, so they differ only by the drip.
  var twin = Synth { ..synth, tones: [] }
  heard = record(3, (edit block) => synth.fill(edit block))
  background = record(3, (edit block) => twin.fill(edit block))
  drip = List.filled_by(heard.size, i => heard[i] - background[i])

  // There are 9,600 samples in a tenth of a second.
  expect loudness(drip[..4 * 9600]) == 0.0 and loudness(drip[4 * 9600..8 * 9600]) > 0.005
  expect loudness(drip[15 * 9600..]) < 0.0001
}
