// Ways for tests to record a sound and measure it.

pub fn record(seconds: Int, fill: fn(edit [F32])) -> List<F32> {
  var samples = List<F32>()
  for _ in 0..seconds * 375 {
    var block = [F32(0); 256]
    fill(edit block)
    samples.extend(block)
  }

  samples
}

pub fn loudness(samples: [F32]) -> F64 {
  (samples.sum(sample => F64(sample * sample)) / F64(samples.size)).sqrt()
}

// High sounds change more from one sample to the next than low ones do.
pub fn brightness(samples: [F32]) -> F64 {
  loudness(List.filled_by(samples.size - 2, i => samples[i + 2] - samples[i])) / loudness(samples)
}
