// The wording of the errors and the log.
import time
import ./answers { Framing }
import ./crashes { Fault }
import ./desk { Reason, Refusal }

// Rounds up to a second, so that time that's still left is never shown as 0s.
pub fn span(duration: Duration) -> Text { time.format_duration(duration.round_up(1s)) }

pub fn fault(what: Fault) -> Text {
  match what {
    :exited(code) => "exited with code {code}"
    :killed(signal) => "was killed by signal {signal}"
    :cannot_start(why) => "couldn't start ({why})"
    :needs_terminal => "tried to use the daemon's terminal"
    :too_slow => "didn't answer in time"
    :too_long => "wrote an answer of over {answers.max_answer_bytes >> 20} MiB"
    :out_of_step(framing) =>
      "wrote more than it was asked for (check \"answers\" in the config: {ending(framing)})"
  }
}

fn ending(framing: Framing) -> Text {
  match framing {
    :paragraph => "an answer ends at an empty line"
    :line => "an answer is one line"
    :until(marker) => "an answer ends at \"{marker}\""
  }
}

pub fn reason(why: Reason) -> Text {
  match why {
    :unused => "it was idle for too long"
    :short_of_memory => "memory ran short"
    :room_for(name) => "{name} needed room"
    :closing => "the daemon is shutting down"
    :spoke_first => "it wrote more than it was asked for (check \"greeting_lines\" in the config)"
    :finished => "it exited by itself"
    :crashed(what) => "it {fault(what)}"
  }
}

pub fn refusal(why: Refusal) -> Text {
  match why {
    :closing => "the daemon is shutting down"
    :crashed(what) => "the helper {fault(what)}"
    :resting(what, left) => "the helper keeps crashing, and is resting for another {span(left)}. Last time it {fault(what)}"
  }
}
