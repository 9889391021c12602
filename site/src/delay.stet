// How late she plays, in milliseconds. One odd bar, such as a false start, mustn't move it far.
import json { Json }

pub data Delay is Json { in_use: Int? = none, last_measure: Int? = none }

pub fn Delay.record(edit self, measure: Int, slot_ms: Int) {
  claim @last_measure == measure

  // Her first measure is taken at once, and so is one that's within a slot of the delay in use. Any
  // other is taken only if it's within half a slot of the measure before it.
  claim match old @in_use {
    none => @in_use == measure
    some(was) => {
      is_borne_out = old @last_measure is some(last) and -slot_ms <= 2 * (measure - last) <= slot_ms
      @in_use == if -slot_ms <= measure - was <= slot_ms or is_borne_out { measure } else { was }
    }
  }

  is_odd = @in_use is some(in_use) and (measure - in_use).abs() > slot_ms
  is_repeated = @last_measure is some(last) and 2 * (measure - last).abs() <= slot_ms
  if is_repeated or not is_odd { @in_use = measure }
  @last_measure = measure
}
