import storage
import ../rules/wheel { Percent }
import ../rules/world { Pace }

const usual_volume = 70

live saved_volume = storage.slot("volume", usual_volume)
live saved_pace = storage.slot("pace", Text())

pub live volume: Percent = @saved_volume.value.clamp(0, 100)
pub live pace = Pace.from_name(@saved_pace.value) else Pace.gentle

pub fn set_volume(chosen: Percent) { @saved_volume.set(chosen) }

pub fn set_pace(chosen: Pace) { @saved_pace.set(chosen.name) }
