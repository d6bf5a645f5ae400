// Which attempt is being replayed.
import ./spotlight

// The index of the attempt whose row has been taken off the page.
pub var replaying: Int? = none

pub fn open(index: Int) {
  @replaying = index
  spotlight.put_out_and_keep_place()
}

pub fn close() { @replaying = none }
