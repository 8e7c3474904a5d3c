// The sounds that are shaped from noise. Wind and rain each fill one channel, and each ear has its
// own, which is what makes them seem to be all around.
import ./signal { Drift, Filter, Noise, add_frame, frames_in, sample_rate, seconds_in }

pub data Wind {
  noise: Noise,
  body: Filter = Filter {},
  whistle: Filter = Filter {},
  leaves: Filter = Filter {},
  crackle: F64 = 0.0,
}

// Fallen leaves skitter only as far as the ground is dry.
pub fn Wind.add_to(edit self, edit block: [F32], channel: Int, force: F64, dryness: F64) {
  @body.tune(170.0 + 650.0 * force, resonance: 0.9)
  @whistle.tune(330.0 + 560.0 * force + 70.0 * F64(channel), resonance: 22.0)
  @leaves.tune(3800.0)
  leaves_per_sample = 160.0 * force * force / sample_rate

  for frame in 0..frames_in(block) {
    // A crackle dies away to a faint rustle, and never to the tiny numbers that slow a processor.
    @crackle = if @noise.chance(leaves_per_sample) {
      @noise.between(0.2, 1.0)
    } else {
      0.997 * @crackle + 0.0003
    }

    air = 0.75 * @body.low_pass(@noise.white()) + 0.05 * force * @whistle.band_pass(@noise.white())
    rustle = 0.28 * dryness * @leaves.band_pass(@crackle * @noise.white())
    block[2 * frame + channel] += F32(force * (air + rustle))
  }
}

pub data Rain {
  noise: Noise,
  hiss: Filter = Filter {},
  roof: Filter = Filter {},
  patter: Filter = Filter {},
  splash: F64 = 0.0,
}

// Drops thud on dry ground, and their splash brightens as it gets wet.
pub fn Rain.add_to(edit self, edit block: [F32], channel: Int, amount: F64, wetness: F64) {
  if amount < 0.001 { return }
  @hiss.tune(1800.0 + 1800.0 * wetness, resonance: 0.45)
  @roof.tune(520.0)
  drops_per_sample = 260.0 * amount / sample_rate
  loudness = amount.sqrt()

  for frame in 0..frames_in(block) {
    @splash *= 0.99
    if @noise.chance(drops_per_sample) {
      @splash = @noise.between(0.3, 1.0).powi(4)
      @patter.tune(@noise.between(600.0, 2000.0 + 4000.0 * wetness), resonance: 2.0)
    }

    wash = 0.14 * @hiss.band_pass(@noise.white()) + 0.3 * amount * @roof.low_pass(@noise.white())
    drops = 0.55 * @patter.band_pass(@splash * @noise.white())
    block[2 * frame + channel] += F32(loudness * (wash + drops))
  }
}

// Thunder is kept far off, so that it swells and rolls without making a reader jump.
pub data Thunder { roll: Drift, rumble: Filter = Filter {}, energy: F64 = 0.0, level: F64 = 0.0 }

pub fn Thunder.strike(edit self) { @energy = @roll.noise.between(0.65, 1.0) }

pub fn Thunder.add_to(edit self, edit block: [F32]) {
  if @energy < 0.001 { return }
  seconds = seconds_in(block)
  @energy *= 1.0 - 0.5 * seconds
  @level += (@energy - @level) * 2.5 * seconds
  @roll.advance(18.0 * seconds)
  @rumble.tune(70.0 + 260.0 * @energy * @roll.value, resonance: 1.1)

  for frame in 0..frames_in(block) {
    sample = 5.0 * @level * @roll.value * @rumble.low_pass(@roll.noise.white())
    add_frame(edit block, frame, sample, sample)
  }
}
