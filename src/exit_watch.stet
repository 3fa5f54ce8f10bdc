// When to look for the exit of a copy's first process, and when that was last seen running.

// Well within the time that held_output.stet allows after an exit, so that most of it is left for
// reading the end of an answer.
const look_interval = 100ms

pub type ExitWatch {
  pub readonly seen_running: MonotonicTime,  // The first process hadn't exited by then.
  pub readonly next_look: MonotonicTime,
}

pub fn ExitWatch.new(seen_running: MonotonicTime) -> ExitWatch {
  ExitWatch { seen_running, next_look: seen_running + look_interval }
}

pub fn ExitWatch.look_later(edit self, now: MonotonicTime) { @next_look = now + look_interval }
