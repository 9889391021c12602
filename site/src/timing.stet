// Reads the browser's time stamps. It's a port, so that a test can make the frames lag or stall.

// Events and frames are stamped on the same clock, in milliseconds.
pub port Timing {
  of_event(time_stamp: F64) -> Int
  of_frame(time_stamp: F64) -> Int
}

pub data PageTiming {}

pub PageTiming is Timing {
  fn of_event(self, time_stamp: F64) -> Int { to_ms(time_stamp) }
  fn of_frame(self, time_stamp: F64) -> Int { to_ms(time_stamp) }
}

pub fn to_ms(time_stamp: F64) -> Int {
  time_stamp.round().to_int() else panic("a time isn't a number")
}
