// The climate that the person is making, and the commands that replace it whole, wheels and lengths
// together. gestures.stet changes it a piece at a time, and history.stet saves it.
import widgets/dialog
import ../rules/climate { Climate }
import ../rules/recipe { Preset }
import ./gestures
import ./history

// The climate as it's shown, which is the one that spins and that the forecast is made from.
pub live climate = gestures.painted

// This is none if the climate is the person's own.
pub live preset = Preset.all.first_where(it => it.climate() == history.saved)

// Undo doesn't outlast a reload, so this asks before it replaces a climate of the person's own.
pub action offer_climate(next: Climate, question: Text, accept: Text) {
  skip if running

  if @preset is none and next != @climate {
    is_wanted = await dialog.confirm(question, accept: accept, decline: "Keep mine")
    if not is_wanted { return }
  }

  replace_climate(next)
}

// app.stet claims when this is allowed.
pub fn replace_climate(next: Climate) {
  history.add_step(next)
  gestures.end_all()
}

pub fn undo_change() {
  if gestures.is_painting { return gestures.cancel_stroke() }
  history.step_back()
  gestures.end_all()
}

pub fn redo_change() {
  history.step_forward()
  gestures.end_all()
}
