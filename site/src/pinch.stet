// Which fingers are a pinch: any two that come down close together in time, anywhere on the page.

const pinch_milliseconds = 200.0

// Another finger that comes down by `open_until` makes a pinch with this one.
data Finger { id: Int, open_until: F64 }

// The latest finger to come down, and those just before it, for as long as they stay down. One
// that's canceled may still be down, as it is when it has begun to scroll the book.
pub type Pinch { fingers: List<Finger> = [] }

pub fn Pinch.new() -> Pinch { Pinch {} }

pub fn Pinch.press(edit self, event: PointerEvent) {
  if not event.touch { return }
  @fingers.retain(finger => event.time_stamp <= finger.open_until)
  @fingers.push(Finger { id: event.id, open_until: event.time_stamp + pinch_milliseconds })
}

pub fn Pinch.lift(edit self, event: PointerEvent) {
  @fingers.retain(finger => finger.id != event.id)
}

pub fn Pinch.has(self, pointer: Int) -> Bool {
  @fingers.size > 1 and @fingers.any(finger => finger.id == pointer)
}

// Whether it's too soon to tell. `now` is on the clock of the events' time stamps.
pub fn Pinch.may_have(self, pointer: Int, now: F64) -> Bool {
  @fingers.any(finger => finger.id == pointer and now <= finger.open_until)
}
