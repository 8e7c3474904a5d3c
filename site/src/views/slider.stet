// A slider that a finger can scroll the page from. The browser's own jumps to wherever a finger
// lands, so this one holds that back until the touch turns out to be a tap or a sideways drag.
import browser

// How many pixels a finger can stray and still be tapping.
const tap_radius = 10.0

// A finger that's down, and isn't dragging the slider.
type Finger = resting(x: F64, y: F64, can_tap: Bool) | scrolling

// `on.release` ends a slide, whether the slider was let go or lost the focus.
pub view Slider(level: Int, on.slide: Int, on.release, ...input) {
  var finger: Finger? = none
  var tapped: Int? = none

  fn set_finger(next: Finger?) {
    @finger = next
    @tapped = none
  }

  fn hear(chosen: Int) {
    match @finger {
      none => on.slide(chosen)
      some(:resting(_, _, can_tap)) => if can_tap { @tapped = chosen }
      some(:scrolling) => {}
    }
  }

  // A touch can't be canceled if the page is already moving, and it's then part of that scroll.
  fn land(event: TouchEvent) {
    touch = event.changed_touches.first() else return
    set_finger(:resting(touch.client_x, touch.client_y, event.cancelable))
  }

  fn move(event: TouchEvent) {
    some(:resting(x, y, _)) = @finger else return
    touch = event.changed_touches.first() else return
    (dx, dy) = (touch.client_x - x, touch.client_y - y)
    if dx.hypot(dy) <= tap_radius { return }
    set_finger(if dx.abs() >= dy.abs() { none } else { :scrolling })
  }

  // A finger that lands in the middle of a scroll moves the slider too, but has no pointer events.
  fn watch_touches(element: HTMLInputElement) {
    element.on_touchstart(event => land(event), passive: false)
    element.on_touchmove(event => move(event), passive: true)
    element.on_touchend(_ => set_finger(none))
    element.on_touchcancel(_ => set_finger(none))
  }

  <input
    type="range"
    value={level}
    on.mount={watch_touches(element)}
    on.input={hear(value)}
    on.pointerup={
      if @tapped is some(chosen) { on.slide(chosen) }
      on.release()
    }
    on.pointercancel={
      if @finger is not none { set_finger(:scrolling) }
      on.release()
    }
    on.blur={on.release()}
    ...
  />
}
