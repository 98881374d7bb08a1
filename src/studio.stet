// The world around the packs: their outlets, and the time.
//
// Simulated time passes at the real rate, and after a restart goes on from the last saved change.
// It doesn't follow the date, so setting the machine's clock can neither cool a head nor stall a
// pack.
import ./controller { Conditions }
import ./quantities { Milliseconds, Watts }

pub type Studio { outlet: Watts, resumed_at: Milliseconds, started: MonotonicTime }

pub fn Studio.resume(at: Milliseconds, outlet: Watts) -> Studio {
  Studio { outlet, resumed_at: at, started: Clock.monotonic() }
}

pub fn Studio.conditions(self) -> Conditions {
  Conditions { now: @resumed_at + (Clock.monotonic() - @started).ms(), outlet: @outlet }
}
