import storage
import ../rules/wheel { Percent }
import ../rules/world { Beat }

const usual_volume = 70

live saved_volume = storage.slot("volume", usual_volume)

// The beat was once called the pace, and browsers have it saved under that name.
live saved_beat = storage.slot("pace", Text())

pub live volume: Percent = @saved_volume.value.clamp(0, 100)
pub live beat = Beat.from_name(@saved_beat.value) else Beat.gentle

pub fn set_volume(chosen: Percent) { @saved_volume.set(chosen) }

pub fn set_beat(chosen: Beat) { @saved_beat.set(chosen.name) }
