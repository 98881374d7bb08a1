// The time in the world around the packs.
//
// Simulated time passes at the real rate, and after a restart goes on from the last saved change.
// It doesn't follow the date, so setting the machine's clock can neither cool a head nor stall a
// pack.
import ./quantities { Milliseconds }

pub type Studio { resumed_at: Milliseconds, started: MonotonicTime }

pub fn Studio.resume(at: Milliseconds) -> Studio {
  Studio { resumed_at: at, started: Clock.monotonic() }
}

pub fn Studio.now(self) -> Milliseconds { @resumed_at + (Clock.monotonic() - @started).ms() }
