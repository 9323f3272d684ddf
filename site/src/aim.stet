// Aiming, by a drag on the wall or by the keys. Either way, the player picks the top of the arc.
import ./flight { nearest_allowed }
import ./play
import ./room
import ./vector { Vector }
import ./words

// A press that moves fewer pixels than this is a stray click, and mustn't cost a throw.
const least_drag = 8.0

// A finger would hide the cup that it's aiming for, so the arc peaks this far above it.
const finger_room = 100.0

// Letting go below this line puts the weight down again.
const cancel_line = room.throwing_line - 50.0

data Press { pointer: Int, start: Vector, is_drag: Bool = false }

var press: Press? = none
pub var peak: Vector? = none

pub live is_showing = @peak is not none and play.is_ready and play.held is not none

// An aim that came from the keys or a hint has no drag to let go of, so it needs a button. That
// stays during the throw, since it takes the focus whenever it appears.
pub live needs_button = @peak is not none and @press is none and play.held is not none

// A button that's let go in another window may never be reported.
task cancel_on_blur {
  loop {
    await Window.wait_for(["blur"])
    if @press is not none { cancel() }
  }
}

pub fn begin(event: PointerEvent) {
  if @press is not none or event.button != 0 { return }
  play.look_at(none)
  @press = Press { pointer: event.id, start: Vector { x: event.x, y: event.y } }
}

pub fn follow(event: PointerEvent) {
  current = @press else return
  if current.pointer != event.id { return }
  pixels = Vector { x: event.x, y: event.y }
  if not current.is_drag and pixels.distance_to(current.start) < least_drag { return }
  @press = Press { ..current, is_drag: true }
  point =
    (pixels * (room.width / event.width)).lowered(if event.touch { -finger_room } else { 0.0 })
  @peak = if point.y < cancel_line { nearest_allowed(point) } else { none }
}

pub fn release(event: PointerEvent) {
  current = @press else return
  if current.pointer != event.id { return }
  if not current.is_drag {
    if play.is_ready { play.say(words.how_to_aim) }
  } else {
    throw()
  }

  cancel()
}

pub fn cancel() {
  @press = none
  @peak = none
}

// Sets or clears the aim, unless a drag is steering it.
pub fn set(target: Vector?) {
  if @press is none { @peak = target }
}

pub fn nudge(step: Vector) {
  if not play.is_ready { return }
  play.look_at(none)
  set(nearest_allowed((@peak else play.course.origin.lowered(-250.0)) + step))
  Window.focus("throw")
}

pub fn throw() {
  if @peak is some(target) { play.throw(target) }
}
