// A double click or tap only works the control that it began on, whatever has taken that one's
// place. Stet sees to that for buttons, but a slider or a sheet acts as soon as it's pressed.
import browser

// Whether the latest press goes on from a click on something else. A sheet asks this at mousedown,
// since a mouse's pointerdown doesn't count its clicks.
pub var is_stray = false

// Where and when a pointer was pressed or lifted, in the window's pixels and in milliseconds.
data Contact { x: F64, y: F64, time: F64 }

var first: Element? = none
var lifted: Contact? = none

task watch_presses {
  document.on_mousedown(
    event => if strays(event, event.detail > 1) { event.prevent_default() },
    capture: true,
  )
  document.on_pointerup(event => @lifted = contact_of(event))
  document.on_pointerdown(event => judge_touch(event), capture: true)
  document.on_touchstart(event => if @is_stray { event.prevent_default() }, passive: false)
}

fn strays(event: MouseEvent, is_repeat: Bool) -> Bool {
  control = event.target_element?.closest("button, input, canvas")
  if not is_repeat { @first = control }
  @is_stray = control != @first
  @is_stray
}

// The browser only counts a tap once it's over, which is too late.
fn judge_touch(event: browser.PointerEvent) {
  if event.pointer_type == "mouse" { return }
  is_repeat = @lifted is some(tap) and is_double_tap(tap, contact_of(event))
  if strays(event, is_repeat) { event.stop_propagation() }
}

fn contact_of(event: MouseEvent) -> Contact {
  Contact { x: event.client_x, y: event.client_y, time: event.time_stamp }
}

fn is_double_tap(tap: Contact, next: Contact) -> Bool {
  next.time - tap.time < 400.0 and max((next.x - tap.x).abs(), (next.y - tap.y).abs()) < 24.0
}
