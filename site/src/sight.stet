// Whether the viewer can see the valley, and what works in each state. A browser may have no GPU,
// or may take it away, as after a long sleep, and then have none for a while.
//
// - The page opens `seeking` a GPU, and is `unsupported` for as long as it's told there's none.
// - Once it has one it's `starting`, and from the first picture it's `showing`.
// - If the GPU goes, it's `lost` for two seconds, and `waiting` if it isn't back by then.
// - Once it's back, it's `resuming` until the next picture.
//
// The world runs and is drawn whenever the page `has_gpu`. The valley `takes_presses` only while it
// can be seen, since a stroke can't be undone. Pause and Fast forward don't work while the picture
// is away, so that a paused valley comes back paused. They do before the first one, when there's
// nothing to come back to. The other controls change nothing in the valley, so they always work.
pub table Sight | has_gpu: Bool | takes_presses: Bool | can_change_pace: Bool {
  seeking       | false         | false               | true
  unsupported   | false         | false               | true
  starting      | true          | false               | true
  showing       | true          | true                | true
  lost          | false         | false               | false
  waiting       | false         | false               | false
  resuming      | true          | false               | false
}

// The state after the page has asked for a GPU. Once it has had one, it never blames the browser.
pub table after_asking(was: Sight, is_found: Bool) -> Sight {
  :seeking or :unsupported | true  => :starting
  :seeking or :unsupported | false => :unsupported
  _                        | true  => :resuming
  _                        | false => :waiting
}

// What the page says, in place of its panels and buttons.
pub fn Sight.notice(self) -> Str? {
  match self {
    :unsupported => "This page needs WebGPU."
    :waiting => "Waiting for the graphics to come back. The valley is as you left it."
    else => none
  }
}

// A test's tab has drawn a picture before it can press anything, so these states are tried here.
test "until a picture comes, the valley takes no press, and the pace changes only before the first" (
  answers: List<Bool>,
) {
  for first in [Sight.seeking, :lost] {
    var now = first
    for is_found in answers {
      expect not now.takes_presses and now.can_change_pace == (first == :seeking)
      if now.has_gpu { break }
      now = after_asking(now, is_found)
      expect now.has_gpu == is_found and (now.notice() is none) == is_found
      expect first == :seeking or now.notice() != "This page needs WebGPU."
    }
  }
}
