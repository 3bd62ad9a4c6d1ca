// The fingers that are on the screen, and which of them are tapping.

// How far a finger may stray and still be tapping, in pixels. Chromium allows a lone finger as
// much.
const slack = 15.0

pub data Finger { id: Int, x: F64, y: F64 }

pub type Fingers {
  // Where each finger landed, or last slid to.
  rests: Map<Int, Finger> = Map(),
  // Those that have stayed put, while all the others have too.
  tapping: Set<Int> = Set(),
  have_overlapped: Bool = false,
}

pub fn Fingers.new() -> Fingers { Fingers {} }

// `down_count` includes those that have just landed.
pub fn Fingers.land(edit self, landed: [Finger], down_count: Int) {
  if down_count == landed.size { self = Fingers() }
  if down_count > 1 { @have_overlapped = true }
  for finger in landed {
    @rests[finger.id] = finger
    @tapping.add(finger.id)
  }
}

// If one finger slides, the page scrolls or zooms, so none of them is tapping.
pub fn Fingers.move(edit self, moved: [Finger]) {
  for finger in moved {
    rest = @rests.get(finger.id) else continue
    if (finger.x - rest.x).hypot(finger.y - rest.y) > slack {
      @rests[finger.id] = finger
      @tapping.clear()
    }
  }
}

// Returns true if this ends a tap that overlapped another finger's touch.
pub fn Fingers.lift(edit self, id: Int) -> Bool { @tapping.swap_remove(id) and @have_overlapped }
