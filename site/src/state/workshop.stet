// The climate that the person is making, which is saved in their browser.
import storage
import extra/undo
import widgets/dialog
import ../rules/climate { Climate, Length }
import ../rules/recipe { Preset, read_recipe, write_recipe }
import ../rules/rim { Rim }
import ../rules/stroke { Stroke }
import ../rules/weather { Weather }
import ../rules/wheel { Percent, Wheel }

// Until a slider is let go or left, its moves all start from the wheel as it was before the first
// of them. Otherwise a slide to the end and back would lose the other wedges' proportions.
data Slide { from: Weather, to: Weather, before: Wheel }

// A stroke that's under way. It isn't saved until its pointer lifts.
data Drag { pointer: Int, weather: Weather, stroke: Stroke }

live saved_recipe = storage.slot("wheels", Text(), on.outside_change: end_gestures())
live saved = read_recipe(@saved_recipe.value) else Preset.changeable.climate()

var slide: Slide? = none
var length_slide: Weather? = none
var drag: Drag? = none
pub var brush: Weather? = none
var history = undo.History<Climate>.new()

// The climate as this tab last left it. All that other tabs have done since is one more step for
// Undo, which joins the history when this tab next changes or undoes something.
var left_as = @saved
live is_changed_elsewhere = @saved != @left_as

pub live can_undo = @is_changed_elsewhere or @history.can_undo()
pub live can_redo = not @is_changed_elsewhere and @history.can_redo()

// The wheels as they're shown, which are the ones that spin and that the forecast is made from.
pub live climate = match @drag {
  some(drag) => @saved.with_wheel(drag.weather, drag.stroke.rim().wheel())
  none => @saved
}

pub live preset = Preset.all.first_where(it => it.climate() == @saved)

pub fn rim_of(weather: Weather) -> Rim {
  if @drag is some(drag) and drag.weather == weather {
    drag.stroke.rim()
  } else {
    Rim(@saved.wheel(weather))
  }
}

fn save(next: Climate) {
  @saved_recipe.set(write_recipe(next))
  @left_as = next
}

fn record_other_tabs() {
  if @is_changed_elsewhere { @history.record(@left_as) }
}

fn end_gestures() {
  @slide = none
  @length_slide = none
  @drag = none
}

fn set_climate(next: Climate) {
  if next != @saved {
    record_other_tabs()
    @history.record(@saved)
    save(next)
  }

  end_gestures()
}

// Unlike a stroke or a slider, this swaps all five wheels, so app.stet claims when it's allowed.
pub fn replace_wheels(next: Climate) { set_climate(next) }

// Undo doesn't outlast a reload, so this asks before it replaces wheels that the person has made.
pub action offer_wheels(next: Climate, question: Text, accept: Text) {
  skip if running

  if @preset is none and next != @climate {
    is_wanted = await dialog.confirm(question, accept: accept, decline: "Keep mine")
    if not is_wanted { return }
  }

  replace_wheels(next)
}

pub fn undo_change() {
  if @drag is not none { return cancel_stroke() }
  record_other_tabs()
  var restored = copy @saved
  if @history.undo(edit restored) { save(restored) }
  end_gestures()
}

pub fn redo_change() {
  var restored = copy @saved
  if @can_redo and @history.redo(edit restored) { save(restored) }
  end_gestures()
}

pub fn resize(from: Weather, to: Weather, size: Percent) {
  if @slide is some(slide) and slide.from == from and slide.to == to {
    save(@saved.with_wheel(from, slide.before.resized(to, size)))
    return
  }

  before = @saved.wheel(from)
  set_climate(@saved.with_wheel(from, before.resized(to, size)))
  @slide = Slide { from, to, before }
}

// A slider may lose the focus just after the next one's slide has begun, so it ends only its own.
pub fn end_slide(from: Weather, to: Weather) {
  if @slide is some(slide) and slide.from == from and slide.to == to { @slide = none }
}

// As with a wedge, only the first move of a slide makes a step for Undo.
pub fn set_length(weather: Weather, length: Length) {
  next = @saved.with_length(weather, length)
  if next == @saved { return }
  if @length_slide == weather { return save(next) }
  set_climate(next)
  @length_slide = weather
}

pub fn end_length_slide(weather: Weather) {
  if @length_slide == weather { @length_slide = none }
}

pub fn choose_brush(chosen: Weather?) { @brush = chosen }

pub fn begin_stroke(pointer: Int, weather: Weather, position: F64) {
  // A second finger doesn't interrupt the first.
  if @drag is some(drag) and drag.pointer != pointer { return }
  stroke = Stroke.begin(@saved.wheel(weather), @brush, position) else return
  @drag = Drag { pointer, weather, stroke }
}

pub fn move_stroke(pointer: Int, position: F64) {
  if edit @drag is some(drag) and drag.pointer == pointer { drag.stroke.move_to(position) }
}

pub fn finish_stroke(pointer: Int) {
  if @drag?.pointer == pointer { set_climate(@climate) }
}

pub fn cancel_stroke() { @drag = none }

pub fn cancel_stroke_of(pointer: Int) {
  if @drag?.pointer == pointer { cancel_stroke() }
}

// A button that's let go in another window is never reported.
task cancel_on_leaving {
  loop {
    await Window.wait_for(["blur"])
    cancel_stroke()
  }
}
