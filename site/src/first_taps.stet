// Holds the taps that she makes before the browser allows sound. They would all come out as soon as
// it does, so those that she's no longer waiting to hear have to be stopped first.
import browser
import ./audio_clock { page_seconds }
import ./output

// Taps within this many seconds go together, as when two fingers land, so both can still be heard.
const together = 0.25

data HeldTap { source: AudioBufferSourceNode, made_at: F64 }

var held: List<HeldTap> = []

pub fn hold_if_unheard(source: AudioBufferSourceNode) {
  if not output.is_running() { @held.push(HeldTap { source, made_at: page_seconds() }) }
}

// This keeps only those that go together with a press that's made now.
pub fn drop_stale() { drop_made_by(page_seconds() - together) }

pub fn drop_all() { drop_made_by(page_seconds()) }

fn drop_made_by(latest: F64) {
  // Once the output runs they have been heard, and mustn't be cut short.
  if output.is_running() { @held = [] }
  for tap in @held.filter(tap => tap.made_at <= latest) { tap.source.stop() }
  @held.retain(tap => tap.made_at > latest)
}
