// The small parts that every sound is built from. A block has left and right samples in turn.
import math { pi, tau }

pub const sample_rate = 48_000.0

pub fn frames_in(block: [F32]) -> Int { block.size / 2 }

pub fn seconds_in(block: [F32]) -> F64 { F64(frames_in(block)) / sample_rate }

pub fn add_frame(edit block: [F32], frame: Int, left: F64, right: F64) {
  block[2 * frame] += F32(left)
  block[2 * frame + 1] += F32(right)
}

// Moves a value some fraction of the way to a target.
pub fn eased(value: F64, target: F64, fraction: F64) -> F64 { value + (target - value) * fraction }

// This is a 32-bit generator, since it's called for every sample and 64 bits are slow in a page.
pub data Noise { state: u32 }

pub fn Noise.between(edit self, low: F64, high: F64) -> F64 {
  @state = @state *% 1_664_525 +% 1_013_904_223
  eased(low, high, F64(@state) / 4_294_967_296.0)
}

pub fn Noise.white(edit self) -> F64 { @between(-1.0, 1.0) }

pub fn Noise.chance(edit self, probability: F64) -> Bool { @between(0.0, 1.0) < probability }

// A number from 0 to 1 that wanders smoothly, as gusts do.
pub data Drift { noise: Noise, value: F64 = 0.5, heading: F64 = 0.5, target: F64 = 0.5 }

pub fn Drift.advance(edit self, step: F64) {
  if @noise.chance(step / 2.0) { @target = @noise.between(0.0, 1.0) }
  @heading = eased(@heading, @target, step)
  @value = eased(@value, @heading, step)
}

// A state-variable filter, in Andrew Simper's form, which stays stable while it's being retuned.
pub data Filter {
  slope: F64 = 0.0,
  scale: F64 = 0.0,
  band_state: F64 = 0.0,
  low_state: F64 = 0.0,
  band: F64 = 0.0,
}

pub fn Filter.tune(edit self, hertz: F64, resonance: F64 = 0.7) {
  @slope = (pi * hertz / sample_rate).tan()
  @scale = 1.0 / (1.0 + @slope * (@slope + 1.0 / resonance))
}

pub fn Filter.low_pass(edit self, input: F64) -> F64 {
  @band = @scale * (@band_state + @slope * (input - @low_state))
  low = @low_state + @slope * @band
  @band_state = 2.0 * @band - @band_state
  @low_state = 2.0 * low - @low_state
  low
}

pub fn Filter.band_pass(edit self, input: F64) -> F64 {
  _ = @low_pass(input)
  @band
}
