// The sounds that have a pitch. Drips, chimes and birdsong are all made of one kind of gliding
// tone.
import math { tau }
import ./signal { Noise, add_frame, eased, frames_in, sample_rate, seconds_in }

// A pentatonic scale, so that no two chimes clash.
const chime_pitches = [587.33, 659.26, 739.99, 880.0, 987.77, 1174.66]

// A struck tone starts at once and rings away. A sung one swells and fades.
pub type Shape = struck | sung

pub data Tone {
  shape: Shape = :struck,
  hertz: F64,
  // The pitch at the end, as a multiple of the pitch at the start.
  glide: F64 = 1.0,
  warble: F64 = 0.0,
  seconds: F64,
  loudness: F64,
  // This goes from 0 at the left to 1 at the right.
  pan: F64,
  // The age is negative while a tone waits for its turn.
  age: F64 = 0.0,
  phase: F64 = 0.0,
}

pub fn Tone.is_over(self) -> Bool { @age >= @seconds }

pub fn Tone.add_to(edit self, edit block: [F32]) {
  if @age < 0.0 {
    @age = min(@age + seconds_in(block), 0.0)
    return
  }

  for frame in 0..frames_in(block) {
    progress = min(@age / @seconds, 1.0)
    vibrato = if @warble > 0.0 { @warble * (tau * 38.0 * @age).sin() } else { 0.0 }
    @phase += tau * @hertz * (eased(1.0, @glide, progress) + vibrato) / sample_rate
    sample = @loudness * @envelope(progress) * @phase.sin()
    add_frame(edit block, frame, sample * (1.0 - @pan), sample * @pan)
    @age += 1.0 / sample_rate
  }
}

fn Tone.envelope(self, progress: F64) -> F64 {
  left = 1.0 - progress
  match @shape {
    :struck => min(@age / 0.002, 1.0) * left * left * left * left
    :sung => 6.75 * progress * left * left
  }
}

// A drop in water rings a bubble, whose pitch rises as it nears the surface.
pub fn barrel_drip(edit noise: Noise) -> Tone {
  Tone {
    hertz: noise.between(430.0, 620.0),
    glide: noise.between(2.0, 3.2),
    seconds: 0.17,
    loudness: noise.between(0.14, 0.24),
    pan: 0.25,
  }
}

pub fn bucket_drip(edit noise: Noise) -> Tone {
  Tone {
    hertz: noise.between(1050.0, 1400.0),
    glide: noise.between(1.2, 1.9),
    seconds: 0.12,
    loudness: noise.between(0.08, 0.14),
    pan: 0.7,
  }
}

pub fn puddle_plink(edit noise: Noise) -> Tone {
  Tone {
    hertz: noise.between(1300.0, 3400.0),
    glide: 1.6,
    seconds: 0.04,
    loudness: noise.between(0.01, 0.07),
    pan: noise.between(0.0, 1.0),
  }
}

// A metal tube's second partial is about 2.76 times its first.
pub fn chime(edit noise: Noise, octave: F64) -> [Tone; 2] {
  hertz = octave * chime_pitches[noise.between(0.0, 6.0).to_int_clamped(0, 5)]
  tone = Tone {
    hertz,
    seconds: 5.0,
    loudness: noise.between(0.025, 0.06),
    pan: noise.between(0.4, 0.8),
  }

  [tone, Tone { ..tone, hertz: 2.76 * hertz, seconds: 1.6, loudness: 0.3 * tone.loudness }]
}

// Each bird has a song of its own, so that one can hear which are back. From note to note the pitch
// is multiplied by `step`, and strays by up to `whim`.
pub table Bird | hertz: F64 | glide: F64 | step: F64 | whim: F64 | warble: F64 | beat: F64
    | notes: F64 | pan: F64 {
  blackbird | 1900.0 | 1.15 | 1.03  | 0.25 | 0.012 | 0.24  | 6.0  | 0.75
  chickadee | 3700.0 | 0.98 | 0.86  | 0.01 | 0.0   | 0.42  | 2.4  | 0.45
  robin     | 3200.0 | 0.8  | 0.98  | 0.3  | 0.05  | 0.15  | 8.0  | 0.9
  finch     | 4800.0 | 0.55 | 0.975 | 0.02 | 0.0   | 0.075 | 14.0 | 0.6
  dove      | 500.0  | 0.92 | 0.98  | 0.04 | 0.006 | 0.55  | 4.0  | 0.25
}

pub fn song(bird: Bird, edit noise: Noise) -> List<Tone> {
  var tones = List<Tone>(), start = 0.0
  for note in 0..(bird.notes * noise.between(0.85, 1.4)).to_int_clamped() {
    beat = bird.beat * (1.0 + 2.0 * bird.whim * noise.white())
    tones.push(Tone {
      shape: :sung,
      hertz: bird.hertz * bird.step.powi(note) * (1.0 + bird.whim * noise.white()),
      glide: bird.glide + bird.whim * noise.white(),
      warble: bird.warble,
      seconds: 0.85 * beat,
      loudness: noise.between(0.045, 0.085),
      pan: bird.pan,
      age: -start,
    })

    start += beat
  }

  tones
}
