// Both the reader and the browser can stop the sound, and it plays only while both allow it.

// It's `starting` just after Listen has ended a Mute, and `held` while the browser has it stopped.
pub type Playback = muted | starting | playing | held

// `start_fails` is the browser's refusal to run the audio. `synth_fails` means that the page has
// nothing to play, even if the audio runs.
pub type Happening = press | audio_runs | audio_stops | start_fails | synth_fails

pub table Playback.after(self, happening: Happening) -> Playback {
  :muted    | :press       => :starting
  :muted    | _            => :muted
  :held     | :press       => :held
  _         | :press       => :muted
  // If this were held, the next news of running audio would try again unasked.
  _         | :synth_fails => :muted
  _         | :audio_runs  => :playing
  // Audio takes a moment to start, so that alone isn't a refusal.
  :starting | :audio_stops => :starting
  _         | _            => :held
}

// Whether the button says Mute.
pub fn Playback.is_on(self) -> Bool { self is :starting | :playing }

// A press of Mute mutes, and a press of Listen doesn't. The page also mutes itself if it has no
// synthesizer. By running, stopping or refusing the audio, the browser can neither mute nor unmute.
claim every now: Playback {
  every happening: Happening {
    (now.after(happening) == :muted) == match happening {
      :press => now.is_on()
      :synth_fails => true
      else => now == :muted
    }
  }
}

// It plays just when it isn't muted and the audio runs.
claim every now: Playback {
  every happening: Happening {
    (now.after(happening) == :playing) == (now != :muted and happening == :audio_runs)
  }
}

// The button says Mute while it plays, and Listen once the browser has stopped it or refused.
claim Playback.playing.is_on() and not Playback.muted.is_on()
claim not Playback.playing.after(:audio_stops).is_on()
claim every now: Playback { not now.after(:start_fails).is_on() }

// It then goes on saying Listen, even after a press, until the audio runs.
claim every happening: Happening {
  Playback.held.after(happening).is_on() == (happening == :audio_runs)
}
