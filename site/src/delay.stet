// How late she plays, in milliseconds. One odd bar, such as a false start, mustn't move it far.
import json { Json }

pub data Delay {
  // Her measured delay, which each turn allows for. It's none until her first measure.
  measured: Int? = none,
  // How late her latest bar was, whether or not that was taken.
  last_measure: Int? = none,
}

// Browsers already have it saved under this name.
pub Delay is Json { measured as "in_use" }

pub fn Delay.record(edit self, measure: Int, slot_ms: Int) {
  claim @last_measure == measure

  // Her first measure is taken at once, and so is one that's within a slot of her measured delay.
  // Any other is taken only if it's within half a slot of the measure before it.
  claim match old @measured {
    none => @measured == measure
    some(was) => {
      is_borne_out = old @last_measure is some(last) and -slot_ms <= 2 * (measure - last) <= slot_ms
      @measured == if -slot_ms <= measure - was <= slot_ms or is_borne_out { measure } else { was }
    }
  }

  is_odd = @measured is some(measured) and (measure - measured).abs() > slot_ms
  is_repeated = @last_measure is some(last) and 2 * (measure - last).abs() <= slot_ms
  if is_repeated or not is_odd { @measured = measure }
  @last_measure = measure
}
