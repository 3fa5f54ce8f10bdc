// Counts a helper's crashes, and says when it has earned a rest.

pub const crashes_before_rest = 3

// A crash doesn't continue a run if it's this long after the last, with an answer between them.
const healthy_time = 1m

// The ways that a copy of a helper can go wrong. They all count as crashes.
pub type Fault =
  | exited(code: Int)
  | killed(signal: Int)
  | cannot_start(why: Text)
  | needs_terminal
  | too_slow
  | too_long
  | out_of_step  // It wrote something that it wasn't asked for.

pub data Crash { fault: Fault, time: MonotonicTime }

pub type Crashes {
  pub readonly in_a_row: Int = 0,
  pub readonly last: Crash? = none,
  has_answered_since: Bool = false,
}

pub fn Crashes.new() -> Crashes { Crashes {} }

pub fn Crashes.note_answer(edit self) { @has_answered_since = true }

pub fn Crashes.add(edit self, take fault: Fault, now: MonotonicTime) {
  has_rested = @in_a_row >= crashes_before_rest
  was_healthy = @has_answered_since and @last is some(crash) and now - crash.time >= healthy_time
  @in_a_row = if has_rested or was_healthy { 1 } else { @in_a_row + 1 }
  @last = Crash { fault, time: now }
  @has_answered_since = false
}

// Returns the crash that earned the helper a rest, while that rest lasts.
pub fn Crashes.resting_after(self, rest_time: Duration, now: MonotonicTime) -> Crash? {
  claim (result is not none)
    == (@in_a_row >= 3 and @last is some(last) and now < last.time + rest_time)

  crash = try @last
  if @in_a_row >= crashes_before_rest and now < crash.time + rest_time { crash } else { none }
}
