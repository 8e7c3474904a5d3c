import storage
import ../rules/world { Pace }

live saved_pace = storage.slot("pace", Text())

pub live pace = Pace.from_name(@saved_pace.value) else Pace.gentle

pub fn set_pace(chosen: Pace) { @saved_pace.set(chosen.name) }
