// Runs the synthesizer on the browser's audio thread, and keeps it up with the world.
import browser
import sound
import widgets/toasts
import ../audio/cue { cue_for }
import ../audio/signal { sample_rate }
import ../audio/synth { Synth }
import ./outdoors
import ./preferences

var audio: AudioContext? = none
pub var is_listening = false

live cue = cue_for(outdoors.world, preferences.volume)

// A browser allows sound only in answer to a click or a key, so the context is started here.
pub fn toggle() {
  if @audio is none and window.supports("AudioContext") {
    @audio = AudioContext(sample_rate: sample_rate, latency_hint: :playback)
  }

  context = @audio else return give_up()
  @is_listening = not @is_listening
  start_or_stop(context)
}

// These have to take turns. If Chromium is told to stop while it's still starting, it stops but
// believes that it's running, and then ignores the next start.
action start_or_stop(context: AudioContext) {
  queue if running

  if @is_listening { await context.resume() } else { await context.suspend() }
}

task play {
  run while @is_listening

  context = @audio else return
  (first, seed) = (@cue, u32.wrap(Random.below(1 << 32)))
  var (node, synth) = await sound.keep(context, () => Synth(first, seed), Synth.fill, channels: 2)
    else return give_up()
  node.connect(context.destination)

  loop {
    sent = @cue
    await synth.run((edit it) => it.follow(sent))
    await until @cue != sent
  }
}

fn give_up() {
  toasts.show(
    "This browser can’t make the sound. It needs Web Audio, on an https page.",
    kind: :error,
  )
  @is_listening = false
}
