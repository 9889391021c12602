// The page's clock, in milliseconds, and how it tells that she has stopped following.
import ./timing { Timing }

// After a gap this long between frames, she can't have been following.
pub const longest_gap_ms = 1000

// It stands still unless something is playing.
pub var now = 0

pub fn move_to_event(time_stamp: F64) { @now = Timing.of_event(time_stamp) }

// If the page has stalled, this returns false and leaves the clock where it was.
pub fn move_to_frame(time_stamp: F64) -> Bool {
  frame = Timing.of_frame(time_stamp)
  if frame - @now > longest_gap_ms { return false }
  @now = frame
  true
}

// Her keys can't reach a window that she has left, whether it's hidden or has only lost the focus.
pub fn wait_until_away() {
  claim Window.wait_for called
  claim before Window.wait_for(events) { events.has("blur") and events.has("visibilitychange") }

  await Window.wait_for(["blur", "visibilitychange"])
}
