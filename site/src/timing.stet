// Reads the browser's time stamps. It's a port, so that a test can make the page lose time.

pub port Timing {
  // Events and frames are stamped on the same clock, in milliseconds.
  to_ms(time_stamp: F64) -> Int
}

pub data PageTiming {}

pub PageTiming is Timing {
  fn to_ms(self, time_stamp: F64) -> Int {
    time_stamp.round().to_int() else panic("a time isn't a number")
  }
}
