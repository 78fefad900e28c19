// A signal is only noticed at a wait, and neither computing nor reading a file is one.
import tasks

pub data Interrupted {}

// Fails if the run has been told to stop.
pub fn check() {
  if not tasks.yield_now() { fail Interrupted {} }
}
