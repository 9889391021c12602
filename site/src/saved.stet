// What's kept in the browser between visits. Another tab may change it, and the session is then
// told.
import storage
import ./delay { Delay }
import ./game { Game, Round }
import ./memory { Memory }
import ./misses { Miss, Misses, miss_in, read_misses }
import ./session { follow_saved_delay, follow_saved_misses }
import ./settings { Settings }

live memory_slot = storage.slot("memory", Memory {})
live delay_slot = storage.slot("delay", Delay {}, on.outside_change: follow_saved_delay())

live misses_slot =
  storage.slot("misses", Misses(), from_text: read_misses, on.outside_change: follow_saved_misses())

live settings_slot = storage.slot("settings", Settings {})

pub live memory = @memory_slot.value
pub live delay = @delay_slot.value
pub live misses = @misses_slot.value
pub live settings = @settings_slot.value

pub live has_something_to_forget =
  not @memory.catches.is_empty() or @delay != Delay {} or not @misses.entries.is_empty()

pub fn set_settings(chosen: Settings) { @settings_slot.set(chosen) }

pub fn set_delay(latest: Delay) {
  if latest != @delay { @delay_slot.set(latest) }
}

pub fn record_round(game: Game, round: Round) {
  if miss_in(game, round) is some(miss) { @misses_slot.change(it => it.add(miss)) }

  // A slip elsewhere in the bar says nothing about her ear for this kind of change.
  if round.verdict == :slipped { return }
  @memory_slot.change(it => it.record(round.kind, round.verdict == :caught))
}

pub fn remove_miss(learned: Miss) { @misses_slot.change(it => it.remove(learned)) }

// Her settings stay.
pub fn forget() {
  @memory_slot.set(Memory {})
  @misses_slot.set(Misses())
  @delay_slot.set(Delay {})
}
