// The space that one ear hears the yard in: a faint echo off the walls, and the hush of snow.
import ./signal { Filter, frames_in }

const clear_hertz = 15_000.0
const muffled_hertz = 950.0

// One wall's echo, which gets duller each time round.
data Echo { samples: List<F64>, at: Size = 0, dulled: F64 = 0.0 }

fn Echo.next(edit self, input: F64) -> F64 {
  @dulled += 0.55 * (@samples[@at] - @dulled)
  @samples[@at] = input + 0.62 * @dulled
  @at = (@at + 1) % @samples.size
  @dulled
}

pub type Room { echoes: List<Echo>, blanket: Filter = Filter {} }

// The delays are in samples.
pub fn Room.new(delays: [Size]) -> Room {
  Room { echoes: delays.map(delay => Echo { samples: List.filled(delay, 0.0) }) }
}

pub fn Room.apply(edit self, edit block: [F32], channel: Int, muffle: F64, gain: F64) {
  @blanket.tune(clear_hertz * (muffled_hertz / clear_hertz).pow(muffle))
  level = gain * (1.0 - 0.3 * muffle)

  for frame in 0..frames_in(block) {
    dry = F64(block[2 * frame + channel])
    var echoed = dry
    for edit echo in @echoes { echoed += 0.075 * echo.next(dry) }
    block[2 * frame + channel] = F32(softened(level * @blanket.low_pass(echoed)))
  }
}

// Bends loud peaks so that they never clip.
fn softened(sample: F64) -> F64 { sample / (1.0 + sample * sample).sqrt() }
