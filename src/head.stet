// A lamp head's heat. All of a flash's energy becomes heat, which the head's fan removes at a
// steady rate.
must not panic

import server/store
import ./bank { Energy, max_charge }
import ./quantities { Milliseconds }

// These are in millijoules. The gap between them keeps a hot head from firing on every other frame.
const overheated_at = 12_000_000
const cooled_at = 6_000_000

const cooling_watts = 100

// The flash that overheats a head can be as large as the whole bank.
pub type Heat = Int where 0 <= it < overheated_at + max_charge

pub type Head { pub readonly heat: Heat = 0, pub readonly is_overheated: Bool = false }
  claim if @heat >= overheated_at { @is_overheated }
  claim if @is_overheated { @heat > cooled_at }

  // However it's used, an overheated head stays so until it has cooled.
  claim every method {
    if old @is_overheated and not @is_overheated { @heat <= cooled_at }
  }

pub Head is store.Row

pub fn Head.new() -> Head { Head {} }

// What README.md says of a head that has rested for `time`. These have their own copy of its
// figures, so that a slip in the constants above breaks a proof.
pub spec fn Head.heat_after(self, time: Int) -> Int { max(@heat - 100 * time, 0) }

pub spec fn Head.is_hot_after(self, time: Int) -> Bool {
  @is_overheated and @heat_after(time) > 6_000_000
}

// Whether this is what `before` becomes by resting for `time`, and then putting out `light`.
pub spec fn Head.follows(self, before: Head, time: Int, light: Int) -> Bool {
  @heat == before.heat_after(time) + light
    and @is_overheated == (before.is_hot_after(time) or @heat >= 12_000_000)
}

pub fn Head.flash(edit self, energy: Energy) {
  proved require energy == 0 or not @is_overheated
  claim @heat == old @heat + energy
  claim @is_overheated == (old @is_overheated or @heat >= overheated_at)

  @heat += energy
  if @heat >= overheated_at { @is_overheated = true }
}

pub fn Head.cool(edit self, time: Milliseconds) {
  claim @heat == max(old @heat - cooling_watts * time, 0)
  claim @is_overheated == (time < old @ready_in())

  @heat = max(@heat - cooling_watts * time, 0)
  if @heat <= cooled_at { @is_overheated = false }
}

// How long it has to cool before it can fire.
pub fn Head.ready_in(self) -> Milliseconds {
  claim every time: Milliseconds { @is_hot_after(time) == (time < result) }

  if @is_overheated { (@heat - cooled_at).ceil_div(cooling_watts) } else { 0 }
}
