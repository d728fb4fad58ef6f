// Moves the garden's time on. It stands still while the server is stopped.
import tasks
import ./state

pub type HourLength = Duration where it >= 10ms, "has to be at least 10ms"

pub fn keep_time(hour_length: HourLength) {
  while tasks.sleep(hour_length) is :woke {
    // The trouble has been logged. An hour that wasn't saved didn't happen, and is tried next time.
    state.change(garden => garden.pass_hour()) catch _ {}
  }
}
