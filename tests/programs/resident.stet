// Measures the process's memory, for the scripts and programs that hold the reader to a bound.

import clock { Timer }
import runtime

pub fn resident_bytes() -> Int {
  _ = Timer.sleep(20ms)  // The runtime's figure can be 10 ms old.
  runtime.read(:resident) else panic("the runtime doesn't know its memory")
}
