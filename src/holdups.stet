// Time for which the daemon is held up doesn't count against a helper's `answer_limit`. The daemon
// only sends questions and reads answers while it waits for events. So it tells `HoldUps` when each
// wait begins and ends, and learns which times to excuse.

// A shorter delay is ordinary work. If that were excused too, callers could keep a helper that
// never answers from being stopped.
const shortest_hold_up = 50ms

// A helper that has written less than this can't have filled its terminal, which holds twice as
// much.
const large_output_bytes = 2048

pub data Excused { from: MonotonicTime, until: MonotonicTime }

pub data Wait { began: MonotonicTime, timeout: Duration }

pub type HoldUps {
  // When the last wait ended. Hold-ups are only known up to then, so lateness is judged as of then.
  pub readonly listened_until: MonotonicTime,
  last_excused_wait_ended: MonotonicTime = MonotonicTime.distant_past(),
  // The dictionaries whose helpers may be waiting for the daemon, to send a question or read more.
  in_transit: List<Int> = [],
}

pub fn HoldUps.new(now: MonotonicTime) -> HoldUps { HoldUps { listened_until: now } }

pub fn HoldUps.note_question(edit self, dictionary: Int) { @in_transit.push_unique(dictionary) }

pub fn HoldUps.note_output(edit self, dictionary: Int, byte_count: Size) {
  if byte_count >= large_output_bytes { @in_transit.push_unique(dictionary) }
}

// The time since the last wait, if it was long or this helper may have been waiting for the daemon.
pub fn HoldUps.time_away(self, dictionary: Int, now: MonotonicTime) -> Excused? {
  if now - @listened_until < shortest_hold_up and not @in_transit.has(dictionary) { return none }
  Excused { from: @listened_until, until: now }
}

// A wait that's held up is excused as a whole. So the next ones are short, or hold-ups that kept
// coming would leave no time that counted.
pub fn HoldUps.begin_wait(edit self, now: MonotonicTime, at_most: Duration) -> Wait {
  @in_transit.clear()
  Wait { began: now, timeout: min(at_most, max(now - @last_excused_wait_ended, 1ms)) }
}

// Returns the whole wait if it was held up, since nothing says when that began. A wait is short
// during an answer.
pub fn HoldUps.end_wait(
  edit self,
  wait: Wait,
  was_suspended: Bool,
  now: MonotonicTime,
) -> Excused? {
  @listened_until = now
  if not was_suspended and now - wait.began < wait.timeout + shortest_hold_up { return none }
  @last_excused_wait_ended = now
  Excused { from: wait.began, until: now }
}
