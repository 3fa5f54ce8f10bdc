// Counts a helper's crashes, and says when it has earned a rest.
import ./answers { Framing }

pub const crashes_before_rest = 3

// A crash doesn't continue a run if it's this long after the last, with an answer between them.
const healthy_time = 1m

// The ways that a copy of a helper can go wrong. They all count as crashes.
pub type Fault =
  | exited(code: Int)
  | killed(signal: Int)
  | cannot_start(why: Text)
  | needs_terminal
  | too_slow
  | too_long
  | out_of_step(Framing)  // It wrote more than it was asked for, if this is how its answers end.

pub data Crash { fault: Fault, time: MonotonicTime }

pub type Crashes {
  pub readonly in_a_row: Int = 0,
  pub readonly last: Crash? = none,
  pub readonly has_answered_since: Bool = false,
}
  claim 0 <= @in_a_row <= 3 and (@in_a_row == 0) == (@last is none)

pub fn Crashes.new() -> Crashes {
  claim result.in_a_row == 0

  Crashes {}
}

// Whether this is `earlier` with one more crash. Only a rest breaks a run, or a minute between two
// crashes with an answer in it.
pub spec fn Crashes.adds_crash(self, earlier: Crashes, fault: Fault, now: MonotonicTime) -> Bool {
  is_broken = earlier.in_a_row == 3
    or (earlier.has_answered_since and earlier.last is some(crash) and now - crash.time >= 1m)
  @in_a_row == (if is_broken { 1 } else { earlier.in_a_row + 1 })
    and @last == Crash { fault, time: now }
    and not @has_answered_since
}

// Whether this is `earlier` with an answer, which doesn't break a run by itself.
pub spec fn Crashes.adds_answer(self, earlier: Crashes) -> Bool {
  @has_answered_since and @in_a_row == earlier.in_a_row and @last == earlier.last
}

pub fn Crashes.note_answer(edit self) {
  claim @adds_answer(old self)

  @has_answered_since = true
}

pub fn Crashes.add(edit self, take fault: Fault, now: MonotonicTime) {
  claim @adds_crash(old self, old fault, now)

  has_rested = @in_a_row >= crashes_before_rest
  was_healthy = @has_answered_since and @last is some(crash) and now - crash.time >= healthy_time
  @in_a_row = if has_rested or was_healthy { 1 } else { @in_a_row + 1 }
  @last = Crash { fault, time: now }
  @has_answered_since = false
}

// Returns the crash that earned the helper a rest, while that rest lasts.
pub fn Crashes.resting_after(self, rest_time: Duration, now: MonotonicTime) -> Crash? {
  claim (result is not none)
    == (@in_a_row >= 3 and @last is some(last) and now < last.time + rest_time)
  claim result is none or result == @last

  crash = try @last
  if @in_a_row >= crashes_before_rest and now < crash.time + rest_time { crash } else { none }
}

// Nothing calls this. It shows that, whatever went before, a helper can't crash three times without
// a rest if it gives no answers, or if it answers but crashes more than once a minute.
pub fn cannot_keep_crashing(
  take crashes: Crashes,
  run: [Crash; 3],
  answers: Bool,
  rest_time: Duration,
) -> Bool {
  claim result

  // The config refuses a rest of no time, and the clock only runs out after 18,000 years.
  if run.any(crash => crash.time + rest_time <= crash.time) { return true }
  var has_rested = false
  for at, crash in run {
    if answers and at > 0 {
      if crash.time - run[at - 1].time >= 1m { return true }
      crashes.note_answer()
    }

    crashes.add(crash.fault, crash.time)
    if crashes.resting_after(rest_time, crash.time) is not none { has_rested = true }
  }

  has_rested
}
