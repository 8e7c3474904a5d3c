// The synthesizer follows cues from the world, and makes the whole soundscape a block at a time.
import ../rules/weather { Weather }
import ./air { Rain, Thunder, Wind }
import ./cue { Cue }
import ./room { Room }
import ./signal { Drift, Noise, eased, seconds_in }
import ./tones { Bird, Tone, barrel_drip, bucket_drip, chime, puddle_plink, song }

// A drip is heard when it lands, which is this long after it leaves the gutter.
const fall_seconds = 0.45

table wind_in(weather: Weather) -> F64 {
  :sun     => 0.24
  :wind    => 0.85
  :drizzle => 0.2
  :storm   => 1.0
  :snow    => 0.38
}

table rain_in(weather: Weather) -> F64 {
  :drizzle => 0.36
  :storm   => 1.0
  else     => 0.0
}

table chimes_a_second(weather: Weather) -> F64 {
  :sun  => 0.2
  :wind => 1.2
  :snow => 0.6
  else  => 0.05
}

data Ear { wind: Wind, rain: Rain, room: Room }

fn Ear.new(wind_seed: u32, rain_seed: u32, delays: [Size]) -> Ear {
  Ear {
    wind: Wind { noise: Noise { state: wind_seed } },
    rain: Rain { noise: Noise { state: rain_seed } },
    room: Room(delays),
  }
}

pub type Synth {
  cue: Cue,
  noise: Noise,
  gust: Drift = Drift { noise: Noise { state: 5 } },
  thunder: Thunder = Thunder { roll: Drift { noise: Noise { state: 6 } } },
  ears: [Ear; 2],
  tones: List<Tone> = [],
  // These glide toward what the cue asks for, so that one weather blends into the next.
  wind: F64 = 0.0,
  rain: F64 = 0.0,
  muffle: F64 = 0.0,
  gain: F64 = 0.0,
}

pub fn Synth.new(cue: Cue, seed: u32) -> Synth {
  claim result.tones.is_empty()

  // It counts drips from this cue on, so those that fell before it was made are never heard.
  claim identical(result.cue, cue)

  ears = [Ear(1, 2, [1559, 2311, 3203, 4457]), Ear(3, 4, [1733, 2549, 3469, 4159])]
  Synth { cue, noise: Noise { state: seed }, ears }
}

// This is the only place where a drip's sound begins, as app.stet claims of the whole page.
pub fn Synth.follow(edit self, cue: Cue) {
  spec from_roof = max(cue.roof_drips - old @cue.roof_drips, 0)
  spec from_porch = max(cue.porch_drips - old @cue.porch_drips, 0)

  // A gutter that has dripped since the last cue is heard, in its own voice.
  claim min(from_roof, 1) <= barrel_drip.calls.size <= from_roof
  claim min(from_porch, 1) <= bucket_drip.calls.size <= from_porch
  claim @tones.size == old @tones.size + barrel_drip.calls.size + bucket_drip.calls.size
  claim identical(@cue, cue)

  if cue.roof_drips > @cue.roof_drips { @let_fall(barrel_drip(edit @noise)) }
  if cue.porch_drips > @cue.porch_drips { @let_fall(bucket_drip(edit @noise)) }
  if cue.thunderclaps > @cue.thunderclaps { @thunder.strike() }
  @cue = cue
}

// A small random delay keeps the drips from beating time with the world's ticks.
fn Synth.let_fall(edit self, drip: Tone) {
  delay = fall_seconds + @noise.between(0.0, 0.14)
  @tones.push(Tone { ..drip, age: -delay })
}

pub fn Synth.fill(edit self, edit block: [F32]) {
  @glide(seconds_in(block))
  @improvise(seconds_in(block))

  for edit tone in @tones { tone.add_to(edit block) }
  @tones.retain(tone => not tone.is_over())
  @thunder.add_to(edit block)

  force = @wind * (0.45 + 0.65 * @gust.value)
  dryness = (1.0 - @cue.wetness) * (1.0 - @muffle)
  for channel in 0..2 {
    edit ear = @ears[channel]
    ear.wind.add_to(edit block, channel, force, dryness)
    ear.rain.add_to(edit block, channel, @rain, @cue.wetness)
    ear.room.apply(edit block, channel, @muffle, @gain)
  }
}

fn Synth.glide(edit self, seconds: F64) {
  @gust.advance(seconds)
  @wind = eased(@wind, wind_in(@cue.weather), 0.7 * seconds)
  @rain = eased(@rain, rain_in(@cue.weather), 0.9 * seconds)
  @muffle = eased(@muffle, @cue.snow.sqrt(), 2.0 * seconds)
  @gain = eased(@gain, 3.0 * (F64(@cue.volume) / 100.0).powi(2), 12.0 * seconds)
}

// Starts the sounds that come at random.
fn Synth.improvise(edit self, seconds: F64) {
  if @noise.chance(30.0 * @rain * @cue.wetness * seconds) { @tones.push(puddle_plink(edit @noise)) }

  if @noise.chance(chimes_a_second(@cue.weather) * @gust.value * seconds) {
    octave = if @cue.weather == :snow { 0.5 } else { 1.0 }
    @tones.extend(chime(edit @noise, octave))
  }

  for bird in Bird.all[..@cue.birds] {
    if @noise.chance(0.11 * seconds) { @tones.append(song(bird, edit @noise)) }
  }
}
