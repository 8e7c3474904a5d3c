// Runs on the audio thread, and reports each channel's power for every hundredth of a second.
const span = sampleRate / 100;

class Meter extends AudioWorkletProcessor {
  frames = [];

  // It's told when the audio stops, so that its next reading has nothing from before that.
  constructor() {
    super();
    this.port.onmessage = () => (this.frames = []);
  }

  process([[left = new Float32Array(128), right = left]]) {
    left.forEach((sample, at) => this.frames.push([sample, right[at]]));
    if (this.frames.length >= span) this.report(this.frames.splice(0, span));
    return true;
  }

  report(frames) {
    const power = (mix) => frames.reduce((sum, frame) => sum + mix(...frame) ** 2, 0) / span;
    this.port.postMessage({
      left: power((left) => left),
      right: power((_, right) => right),
      // This mix cancels the porch's bucket, on the right, and leaves the roof's barrel.
      barrel: power((left, right) => left - (3 / 7) * right),
      // A mean keeps only the lowest notes, so this hears a storm and not the birds.
      rumble: (frames.reduce((sum, [left]) => sum + left, 0) / span) ** 2,
    });
  }
}

registerProcessor("meter", Meter);
