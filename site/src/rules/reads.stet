// A read is one detection of one chip by one mat.
import ./times { Millis }

pub data Read {
  // The line of the pasted text that it came from, which tells it from every other read.
  key line: Int,
  mat: Text,
  chip: Text,
  // What the mat's own clock said.
  shown: Millis,
  // The race's time, which is `shown` until the clocks have been corrected.
  time: Millis,
}
