// The times that a client may send.
import time

// One that replies can show as RFC 3339. A Moment has a wider range, and an offset can push a time
// in 9999 past the end. `time.format` clamps such a time, so it doesn't read back the same.
pub type SentTime = Moment
  where time.parse(time.format(it)) == it, "must be in the years 0 to 9999 in UTC"
