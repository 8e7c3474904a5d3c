// The two ways to change the climate by hand: a slide of a slider, and a stroke round a wheel. Each
// is one step for Undo.
import ../rules/climate { Climate }
import ../rules/rim { Rim }
import ../rules/setting { Setting }
import ../rules/stroke { Stroke }
import ../rules/weather { Weather }
import ./history

// A slide lasts until its slider is let go or left, and is saved as it goes. Each move starts from
// the climate as it was before the first. Otherwise a slide of a wedge to the end and back would
// lose the other wedges' proportions.
data Slide { setting: Setting, before: Climate }

// A stroke that's under way. It isn't saved until its pointer lifts.
data Drag { pointer: Int, weather: Weather, stroke: Stroke }

var slide: Slide? = none
var drag: Drag? = none
pub var brush: Weather? = none

pub live is_painting = @drag is not none

// The saved climate, with the paint of any stroke that's under way.
pub live painted = match @drag {
  some(drag) => history.saved.with_wheel(drag.weather, drag.stroke.rim().wheel())
  none => history.saved
}

// A gesture builds on the climate that it began with, so it can't go on once that's been replaced.
pub fn end_all() {
  @slide = none
  @drag = none
}

// Slides

pub fn slide_to(setting: Setting, level: Int) {
  if level == setting.level_in(@painted) { return }
  if @slide is some(slide) and slide.setting == setting {
    return history.extend_step(setting.set_in(slide.before, level))
  }

  before = copy history.saved
  history.add_step(setting.set_in(before, level))
  end_all()
  @slide = Slide { setting, before }
}

// A slider may lose the focus just after the next one's slide has begun, so it ends only its own.
pub fn end_slide(setting: Setting) {
  if @slide?.setting == setting { @slide = none }
}

// Strokes

pub fn choose_brush(chosen: Weather?) { @brush = chosen }

// A wheel as it's drawn, on which a stroke's paint stays where it was put until the stroke ends.
pub fn rim_of(weather: Weather) -> Rim {
  if @drag is some(drag) and drag.weather == weather {
    drag.stroke.rim()
  } else {
    Rim(history.saved.wheel(weather))
  }
}

pub fn begin_stroke(pointer: Int, weather: Weather, position: F64) {
  // A second finger doesn't interrupt the first.
  if @drag is some(drag) and drag.pointer != pointer { return }
  stroke = Stroke.begin(history.saved.wheel(weather), @brush, position) else return
  @drag = Drag { pointer, weather, stroke }
}

pub fn move_stroke(pointer: Int, position: F64) {
  if edit @drag is some(drag) and drag.pointer == pointer { drag.stroke.move_to(position) }
}

pub fn finish_stroke(pointer: Int) {
  if @drag?.pointer != pointer { return }
  history.add_step(@painted)
  end_all()
}

pub fn cancel_stroke() { @drag = none }

pub fn cancel_stroke_of(pointer: Int) {
  if @drag?.pointer == pointer { cancel_stroke() }
}

// A button that's let go in another window is never reported.
task cancel_on_leaving {
  loop {
    await Window.wait_for(["blur"])
    cancel_stroke()
  }
}
