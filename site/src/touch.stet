// A browser makes a click of a tap only if no other finger touched the screen meanwhile. This finds
// the other taps. Pointer events won't do, since Chromium cancels them if a third finger trembles.
import browser
import ./fingers { Finger, Fingers }

var fingers = Fingers()

// Any finger may scroll or zoom the page, so this follows them all, on a bell or not.
pub fn follow_fingers() {
  window.on_touchstart(event => @fingers.land(changed(event), event.touches.size), passive: true)
  window.on_touchmove(event => @fingers.move(changed(event)), passive: true)
}

// For a button's `on.touchend`. Returns how many taps on it have just ended that will make no
// click.
pub fn end_taps(handle: EventHandle) -> Int {
  event = browser.event_of(handle)?.as<TouchEvent>() else return 0
  @fingers.move(changed(event))

  // Fingers that lift together are all listed, whichever button they were on.
  var count = 0
  for touch in event.changed_touches {
    if touch.target == event.target and @fingers.lift(touch.identifier) { count += 1 }
  }

  // If some browser does make a click, it would ring the bell twice.
  if count > 0 and event.cancelable { event.prevent_default() }
  count
}

// These are places on the glass, which stay the same however the page is scrolled or zoomed.
fn changed(event: TouchEvent) -> List<Finger> {
  event.changed_touches.map(touch => Finger {
    id: touch.identifier,
    x: touch.screen_x,
    y: touch.screen_y,
  })
}
