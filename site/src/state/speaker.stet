// Runs the synthesizer on the browser's audio thread, and keeps it up with the world.
import browser
import sound
import worker { Kept }
import widgets/toasts
import ../audio/cue { cue_for }
import ../audio/signal { sample_rate }
import ../audio/synth { Synth }
import ./outdoors
import ./playback { Happening, Playback }
import ./preferences
import ./visibility

// A browser may refuse to start the audio just by never answering.
const longest_start = 1.5s

// Why there's no sound, though it's wanted.
type Trouble = unsupported | not_loaded | held_back

table notice_of(trouble: Trouble) -> Str {
  :unsupported => "This browser can’t make the sound. It needs Web Audio, on an https page."
  :not_loaded  => "The sound couldn’t be loaded. Check your connection, and press Listen to try again."
  :held_back   => "The browser is holding back the sound, as it may during a call. Press Listen to try again."
}

var audio: AudioContext? = none

// Whether this audio is known to have the synthesizer's script. Audio that has failed to load it
// never tries again, and it may have failed after the page stopped waiting. So a press reuses the
// audio only if this is true.
var has_loaded_synth = false

// How many times the browser has said that the audio started or stopped. A silence may be over
// before the page hears of it, and then this changes though `state` doesn't.
var audio_changes = 0

var state = Playback.muted

pub live is_listening = @state.is_on()

live cue = cue_for(outdoors.world, preferences.volume)

pub fn toggle() {
  if not window.supports("AudioContext") { return report(:unsupported) }

  @state = @state.after(:press)
  if @state != :muted { start() }
  follow_audio()
}

// A browser allows sound only in answer to a click or a key, so a press never waits for another.
action start() {
  restart if running

  _ = await race(() => await resume_audio(), () => await sleep(longest_start))
  follow_audio()
  if @state is :starting | :held { report(:held_back) }
}

// Says why there's no sound, and puts the button back to Listen.
fn report(trouble: Trouble) {
  happening: Happening = if trouble == :held_back { :start_fails } else { :synth_fails }
  @state = @state.after(happening)
  toasts.show(notice_of(trouble), kind: :error)
}

// Returns once the sound is playing or muted, or the browser has refused.
fn resume_audio() {
  context = match @audio {
    some(open) if open.state != :closed and @has_loaded_synth => open
    else => new_audio() else return
  }

  await context.resume() catch _ { return }
  await until @state is :playing | :muted
}

fn new_audio() -> AudioContext? {
  context = AudioContext(sample_rate: sample_rate, latency_hint: :playback) catch _ { return none }
  if @audio is some(earlier) { close(earlier) }
  @audio = context
  @has_loaded_synth = false
  context
}

action close(context: AudioContext) {
  overlap if running

  // This fails if it's already closed.
  await context.close() catch _ {}
}

task watch_audio {
  restart on @audio

  context = @audio else return
  context.on_statechange(_ => {
    @audio_changes += 1
    follow_audio()
  })

  // A hidden tab may not have been told.
  loop {
    await visibility.next_change()
    follow_audio()
  }
}

fn follow_audio() {
  context = @audio else return
  is_running = context.state == :running
  @state = @state.after(if is_running { :audio_runs } else { :audio_stops })

  // If Chromium is told to stop while it's still starting, it stops but believes that it's running,
  // and then ignores the next start. So the page stops only audio that it has seen running.
  if is_running and @state == :muted { suspend(context) }
}

action suspend(context: AudioContext) {
  overlap if running

  // This fails if the browser closes the audio first, which stops it just as well.
  await context.suspend() catch _ {}
}

// Each silence ends the synthesizer, and there's a new one when the sound comes back.
task play {
  run while @state == :playing
  restart on @audio_changes

  context = @audio else return
  seed = u32.wrap(Random.below(1 << 32))
  var (node, synth) = await load_synth(context, seed) catch trouble {
    // Audio that's closed as it loads has only been interrupted, which needs no notice.
    is_interrupted = trouble == :not_loaded and context.state == :closed
    return if is_interrupted { follow_audio() } else { report(trouble) }
  }

  await start_from_the_present(edit synth, seed)
  node.connect(context.destination)
  await send_cues(edit synth)
}

fn load_synth(context: AudioContext, seed: u32) -> (AudioNode, Kept<Synth>) {
  if not context.supports("audioWorklet") { fail Trouble.unsupported }
  first = @cue
  loaded = await sound.keep(context, () => Synth(first, seed), Synth.fill, channels: 2)
    else fail Trouble.not_loaded
  @has_loaded_synth = true
  loaded
}

// Loading takes time, and a silent tab's ticks may be late. Starting over from the present leaves
// the drips and thunder of that time unheard.
fn start_from_the_present(edit synth: Kept<Synth>, seed: u32) {
  outdoors.catch_up()
  present = @cue
  await synth.run((edit it) => it = Synth(present, seed))
}

fn send_cues(edit synth: Kept<Synth>) {
  loop {
    sent = @cue
    await synth.run((edit it) => it.follow(sent))
    await until @cue != sent
  }
}
