// All that the daemon keeps about one dictionary.
import exec
import system
import ./answers
import ./config { Dictionary }
import ./crashes { Fault }
import ./desk { Desk, Reason, Refusal, WakeOutcome }
import ./exit_watch { ExitWatch }
import ./held_output { HeldOutput }
import ./helper
import ./messages
import ./pressure
import ./proc
import ./wire { Reply }

pub data Start {
  time: MonotonicTime,
  question: List<u8>?,  // The lookup that the copy was started for, or none if it was for a wake.
  pid: Int?,            // None if the copy never ran, or was gone at once.
}

// The last time that a copy came or went.
pub type News = nothing | started(Start) | gone(MonotonicTime, Reason)

pub data Station {
  dictionary: Dictionary,
  desk: Desk,
  reader: answers.Reader,
  exit_watch: ExitWatch = ExitWatch.new(MonotonicTime.distant_past()),
  held_output: HeldOutput = HeldOutput.new(),
  latest: News = :nothing,
  start_failure: Fault? = none,  // Why the present copy never ran, until it's noted as gone.
  used_bytes: Int = 0,
  reached_bytes: Int = 0,  // The size that it last reached.
}

pub fn Station.new(dictionary: Dictionary) -> Station {
  Station { dictionary, desk: Desk.new(dictionary.policy()), reader: dictionary.new_reader() }
}

pub fn Station.log(self, message: Str) {
  Log.line("{system.unquoted_line("{@dictionary.name}: {message}")}")
}

pub fn Station.refusal(self, why: Refusal) -> Reply {
  :error("{@dictionary.name}: {messages.refusal(why)}")
}

pub fn Station.wake_reply(self, outcome: WakeOutcome) -> Reply {
  if @start_failure is some(fault) { return @refusal(:crashed(fault)) }
  match outcome {
    :waking => :answer("{@dictionary.name}: waking\n".into_bytes())
    :already_awake => :answer("{@dictionary.name}: already awake\n".into_bytes())
    :refused(why) => @refusal(why)
  }
}

pub fn Station.need(self) -> Int {
  claim result >= @dictionary.size.bytes and result >= @reached_bytes
  claim result == @dictionary.size.bytes or result == @reached_bytes

  max(@dictionary.size.bytes, @reached_bytes)
}

// How much its helper counts for, beyond what it uses.
fn Station.expected_bytes(self) -> Int {
  claim result >= 0
  claim if @desk.phase is not :asleep and not @desk.has_answered {
    @used_bytes + result == max(@used_bytes, @need())
  }

  least = match @desk.phase {
    :asleep => 0
    _ if not @desk.has_answered => @need()
    _ if @desk.phase.is_at_work() => 0
    // It's stopping, and /proc stops showing a process's memory before the machine has it back.
    else => @reached_bytes
  }

  max(least - @used_bytes, 0)
}

// Adds up the helpers, as they were last measured.
pub fn tally(stations: [Station], available: Int) -> pressure.Reading {
  pressure.Reading {
    available,
    used: stations.sum(station => station.used_bytes),
    expected: stations.sum(station => station.expected_bytes()),
  }
}

pub fn Station.measure(edit self, processes: proc.Processes, pid: Int?) {
  @used_bytes = if pid is some(helper) { processes.family_bytes(helper) } else { 0 }

  // What's left of a copy on its way out says nothing of what the next will need.
  if not @desk.phase.is_at_work() { return }
  if pid is some(helper) and processes.is_running(helper) {
    @reached_bytes = if @desk.has_answered { @used_bytes } else { max(@reached_bytes, @used_bytes) }
  }
}

pub fn Station.note_start(
  edit self,
  pid: Int?,
  has_room: Bool,
  is_by_request: Bool,
  now: MonotonicTime,
) {
  question: List<u8>? = if is_by_request { none } else { @desk.waiting[0].question }
  @latest = :started(Start { time: now, question, pid })
  @exit_watch = ExitWatch.new(now)
  @log(if has_room { "starting" } else { "starting without room" })
}

pub fn Station.note_gone(edit self, result: exec.RunResult, now: MonotonicTime) {
  // Half an answer from this copy mustn't become the start of the next one's.
  @reader = @dictionary.new_reader()
  @held_output = HeldOutput.new()
  @exit_watch = ExitWatch.new(now)
  reason = @desk.gone(helper.ending(result), now)
  @latest = :gone(now, reason)
  @start_failure = none
  @used_bytes = 0
  @log(
    "{if helper.was_forced(result) { "killed" } else { "gone" }}, because {messages.reason(reason)}"
  )
  if @desk.rest(now) is some(rest) { @log(messages.refusal(rest)) }
}
