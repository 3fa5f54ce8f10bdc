// The daemon is held up while a helper has a question.
import exec { Script, ScriptStep }
import sim
import server/scenarios { CommandResult, HostProcess, run_command, wait }
import ./rig { log_of, refusal, result_of, scripted, start_lookup, with_daemon }

with scenarios

const keys = `"answers": "line", "answer_limit": "2s", "idle_limit": "24h"`

table Span | time: Duration {
  instant  | 1ms
  blink    | 40ms
  moment   | 130ms
  most     | 1.7s
  too_long | 3s
  ages     | 1h
}

// The daemon runs for a while, and is then suspended for a while.
data HoldUp { after: Span, lasts: Span }

type Schedule = List<HoldUp> where it.size <= 6

fn hold_up(daemon: HostProcess, time: Duration) {
  daemon.signal(:stop)
  wait(time)
  daemon.signal(:cont)
}

// Looks up a word in a helper that takes these steps once it's asked.
fn with_lookup(steps: [ScriptStep], scene: fn(HostProcess, HostProcess)) {
  with_daemon([scripted(keys)], daemon => {
    asked: List<ScriptStep> = [:read_until("\n")]
    Exec.register("scripted", Script { steps: asked + steps + [:sleep(24h)] })
    client = start_lookup("de a")
    wait(50ms)
    scene(daemon, client)
  })
}

// Writes a piece of this size after each pause, and so waits for the daemon if that fills its pipe.
fn pieces(count: Size, pause: Duration, size: Size) -> List<ScriptStep> {
  piece: List<ScriptStep> = [:sleep(pause), :stdout("x".repeat(size))]
  List.filled(count, piece).flat_map(steps => steps)
}

fn expect_no_lateness(hold_ups: [HoldUp], size: Size) {
  with_lookup(pieces(4, 450ms, size) + [:stdout("\n")], (daemon, client) => {
    for next in hold_ups {
      wait(min(next.after.time, 1.7s))
      hold_up(daemon, next.lasts.time)
    }

    expect result_of(client) == CommandResult { stdout: "{"x".repeat(4 * size)}\n" }
    expect log_of(daemon) == ["de: starting"]
  })
}

test "however the daemon is held up, a helper that only needs its own time is never late" (
  hold_ups: Schedule,
  is_large: Bool,
) {
  expect_no_lateness(hold_ups, if is_large { 150_000 } else { 1 })
}

test "many short hold-ups don't add up to lateness" {
  expect_no_lateness(List.filled(100, HoldUp { after: :instant, lasts: :blink }), 1_000_000)
}

const late = "de: the helper didn't answer in time"

test "a helper that never answers is stopped within answer_limit of the daemon carrying on" {
  sim.set_max_delay(0ms)  // So that the limit can be tested exactly.
  with_lookup(pieces(each(0, 200), 40ms, each(1, 5000)), (daemon, client) => {
    wait(each(0s, 1.5s))
    hold_up(daemon, each(Span.all).time)
    expect client.wait_for_exit(2.01s) == 1 and result_of(client) == refusal(late)
  })
}

test "hold-ups that keep coming don't keep a helper that never answers alive" {
  with_lookup([], (daemon, client) => {
    for _ in 0..100 {
      wait(60ms)
      hold_up(daemon, 1s)
    }

    expect client.exit_code() == 1 and result_of(client) == refusal(late)
  })
}

test "other callers don't buy more time for a helper that's silent, or only trickles" {
  with_lookup(pieces(each(0, 200), 40ms, 1), (_, client) => {
    deadline = Clock.monotonic() + 2s
    while Clock.monotonic() < deadline { _ = run_command("status") }
    expect client.exit_code() == 1 and result_of(client) == refusal(late)
  })
}

fn at(time: Duration) -> MonotonicTime { MonotonicTime.distant_past() + 1h + time }

test "short work is only excused for a helper that's in transit, and only until the next wait" {
  var hold_ups = HoldUps.new(at(0s))
  hold_ups.note_question(0)
  hold_ups.note_output(1, 2048)
  hold_ups.note_output(2, 2047)
  expect [0, 1, 2].filter(each => hold_ups.time_away(each, at(49ms)) is not none) == [0, 1]
  expect hold_ups.time_away(2, at(50ms)) == Excused { from: at(0s), until: at(50ms) }

  first = hold_ups.begin_wait(at(50ms), 1s)
  expect hold_ups.end_wait(first, was_suspended: false, at(1s)) is none
  expect hold_ups.time_away(0, at(1001ms)) is none
}

test "a wait that's suspended or 50ms late is excused as a whole, and the next is short" {
  var hold_ups = HoldUps.new(at(0s))
  (was_suspended, ended) = (each(false, true), each(149ms, 150ms))
  first = hold_ups.begin_wait(at(0s), 100ms)
  excused = hold_ups.end_wait(first, was_suspended, at(ended))
  next = hold_ups.begin_wait(at(ended), 100ms)
  if was_suspended or ended == 150ms {
    expect excused == Excused { from: at(0s), until: at(ended) } and next.timeout == 1ms
  } else {
    expect excused is none and next.timeout == 100ms
  }
}
