// Decides when memory is short, and which helper has to give way.

// A client that looks up a list leaves its helper idle for a moment between words. That isn't worth
// loading a dictionary again for.
pub const shortest_idle = 1s

pub data Limits { keep_free: Int, budget: Int? }

// All in bytes. `expected` is how much more the helpers that are loading or stopping count for.
pub data Reading { available: Int = 0, used: Int = 0, expected: Int = 0 }

pub fn is_short(reading: Reading, limits: Limits) -> Bool {
  reading.available - reading.expected < limits.keep_free
    or (limits.budget is some(budget) and reading.used + reading.expected > budget)
}

// Whether this much more would leave enough free, and stay within any budget.
pub spec fn fits(reading: Reading, need: Int, limits: Limits) -> Bool {
  reading.expected + need + limits.keep_free <= reading.available
    and if limits.budget is some(budget) { reading.used + reading.expected + need <= budget }
}

pub fn has_room(reading: Reading, need: Int, limits: Limits) -> Bool {
  claim result == fits(reading, need, limits)

  not is_short(Reading { ..reading, expected: reading.expected + need }, limits)
}

// Takes each helper's `Desk.idle_since`, and returns the position of the one to retire.
pub fn choose(idle_since: [MonotonicTime?], now: MonotonicTime) -> Int? {
  // The one that's chosen is idle, and none has been idle for longer.
  claim if result is some(chosen) {
    0 <= chosen < idle_since.size
      and idle_since[chosen] is some(since)
      and every other in idle_since {
        if other is some(other_since) { since <= other_since }
      }
  }

  // One is chosen whenever any has been idle for a second.
  claim (result is not none) == idle_since.any(each => each is some(since) and now - since >= 1s)

  at = try idle_since.find_min_by(each => (each is none, each else now))
  if now - (try idle_since[at]) >= shortest_idle { at } else { none }
}
