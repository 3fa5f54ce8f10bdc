const policy = Policy { idle_limit: 10m, answer_limit: 2m, rest_time: 30s }

fn at(time: Duration) -> MonotonicTime { MonotonicTime.distant_past() + time }

fn lookup(caller: Caller) -> Lookup { Lookup { caller, question: "word {caller}".into_bytes() } }

type Deed = start | ask(Lookup) | stop(Reason) | refuse(Caller, Refusal)

// What the daemon does for this desk, if there's always room to start.
fn Desk.steps(edit self, time: Duration) -> List<Deed> {
  var deeds = List<Deed>()
  loop {
    if @start(at(time)) { deeds.push(:start) }
    step = @next_step(at(time)) else return deeds
    deeds.push(match step {
      :ask(asked) => :ask(asked)
      :stop(reason) => :stop(reason)
      :refuse(caller, why) => :refuse(caller, why)
    })
  }
}

// Returns a desk whose helper has just been asked the first of these callers' questions.
fn desk_with(callers: [Caller]) -> Desk {
  var desk = Desk.new(policy)
  for caller in callers { desk.add(lookup(caller)) }
  expect desk.steps(0s) == [:start, :ask(lookup(callers[0]))]
  desk
}

test "nothing starts until there's a lookup" {
  var desk = Desk.new(policy)
  expect desk.steps(0s) == []
}

test "callers share one copy, and take turns" {
  var desk = desk_with([1, 2])
  desk.add(lookup(3))
  expect desk.steps(1s) == []
  expect desk.answered(at(2s)) == 1 and desk.steps(2s) == [:ask(lookup(2))]
  expect desk.answered(at(3s)) == 2 and desk.steps(3s) == [:ask(lookup(3))]
  expect desk.answered(at(4s)) == 3 and desk.steps(4s) == []
}

test "the answer for a caller who hung up goes to nobody" {
  var desk = desk_with([1, 2])
  desk.hang_up(1)
  expect desk.steps(1s) == []
  expect desk.answered(at(2s)) is none and desk.steps(2s) == [:ask(lookup(2))]
}

test "a caller who hangs up in the line loses its turn" {
  var desk = desk_with([1, 2, 3])
  desk.hang_up(2)
  expect desk.answered(at(1s)) == 1 and desk.steps(1s) == [:ask(lookup(3))]
}

test "a lookup outlasts the copy that was asked" {
  var desk = desk_with([1])
  expect desk.gone(:killed(9), at(1s)) == :crashed(:killed(9))
  expect desk.steps(1s) == [:start, :ask(lookup(1))]
}

// Returns a desk whose helper gave its last answer at 0s.
fn idle_desk() -> Desk {
  var desk = desk_with([1])
  expect desk.answered(at(0s)) == 1
  desk
}

test "a helper is retired once it has been idle for the limit" {
  var desk = idle_desk()
  expect desk.deadline() == at(10m)
  expect desk.steps(10m - 1us) == []
  expect desk.steps(10m) == [:stop(:unused)]
  expect desk.gone(:killed(15), at(10m)) == :unused
  expect desk.steps(1h) == []
}

test "a lookup at the last moment keeps the helper" {
  var desk = idle_desk()
  desk.add(lookup(2))
  expect desk.steps(10m) == [:ask(lookup(2))]
}

test "lookups that arrive during a shutdown wait for one fresh copy" {
  var desk = idle_desk()
  expect desk.steps(10m) == [:stop(:unused)]
  desk.add(lookup(2))
  desk.add(lookup(3))
  expect desk.steps(11m) == []
  expect desk.gone(:killed(9), at(11m)) == :unused
  expect desk.steps(11m) == [:start, :ask(lookup(2))]
  expect desk.answered(at(11m)) == 2 and desk.steps(11m) == [:ask(lookup(3))]
}

test "closing tells every caller, and stops the helper" {
  var desk = desk_with([1, 2])
  desk.close()
  expect desk.steps(1s) == [:refuse(1, :closing), :refuse(2, :closing), :stop(:closing)]
  expect desk.gone(:exited(0), at(2s)) == :closing
  desk.add(lookup(3))
  expect desk.steps(2s) == [:refuse(3, :closing)]
}

// Has the helper exit with code 1, and returns the steps that follow.
fn Desk.crash(edit self, time: Duration) -> List<Deed> {
  _ = @gone(:exited(1), at(time))
  @steps(time)
}

test "a lookup that crashes two copies gets an error, and the next caller gets its turn" {
  var desk = desk_with([1, 2])
  expect desk.crash(1s) == [:start, :ask(lookup(1))]
  expect desk.crash(2s) == [:refuse(1, :crashed(:exited(1))), :start, :ask(lookup(2))]
}

test "three crashes in a row earn a rest, and then three more tries" {
  var desk = desk_with([1, 2, 3])
  _ = desk.crash(1s)
  _ = desk.crash(2s)
  resting: Refusal = :resting(:exited(1), 30s)
  expect desk.crash(3s) == [:refuse(2, resting), :refuse(3, resting)]

  desk.add(lookup(4))
  expect desk.steps(32s) == [:refuse(4, :resting(:exited(1), 1s))]
  desk.add(lookup(5))
  expect desk.steps(33s) == [:start, :ask(lookup(5))]
  expect desk.crash(34s) == [:start, :ask(lookup(5))]
}

test "crashes with an answer between them earn a rest only if they're close together" {
  gap = each(59s, 60s)
  var desk = Desk.new(policy)
  for round in 1..=3 {
    desk.add(lookup(round))
    expect desk.steps(gap * round) == [:start, :ask(lookup(round))]
    expect desk.answered(at(gap * round)) == round
    _ = desk.crash(gap * round)
  }

  expect (desk.rest(at(gap * 3)) is not none) == (gap == 59s)
}

test "a helper that takes long to crash earns a rest too" {
  var desk = desk_with([1, 2])
  for time in [90s, 180s, 270s] { _ = desk.crash(time) }
  expect desk.rest(at(270s)) is not none
}

test "a helper that exits cleanly after each answer hasn't crashed" {
  var desk = desk_with([1, 2, 3, 4, 5])
  for caller in 1..5 {
    expect desk.answered(at(1s)) == caller and desk.steps(1s) == [:ask(lookup(caller + 1))]
    expect desk.gone(:exited(0), at(1s)) == :finished
    expect desk.steps(1s) == [:start, :ask(lookup(caller + 1))]
  }
}

test "a helper that exits cleanly without ever answering has" {
  var desk = desk_with([1])
  expect desk.gone(:exited(0), at(1s)) == :crashed(:exited(0))
}

test "a helper that takes too long is replaced, and its caller is told" {
  var desk = desk_with([1, 2])
  expect desk.steps(2m - 1us) == []
  expect desk.steps(2m) == [:stop(:crashed(:too_slow)), :refuse(1, :crashed(:too_slow))]
  _ = desk.gone(:killed(15), at(2m))
  expect desk.steps(2m) == [:start, :ask(lookup(2))] and desk.crashes.in_a_row == 1
}

test "a crash over a caller who hung up isn't held against the next" {
  var desk = desk_with([1, 2])
  desk.hang_up(1)
  desk.misbehaved(:out_of_step(:line), at(1s))
  expect desk.steps(1s) == [:stop(:crashed(:out_of_step(:line)))]
  expect desk.crash(2s) == [:start, :ask(lookup(2))]
}

test "a helper that gives way is stopped, and a lookup just after waits for a fresh copy" {
  var desk = idle_desk()
  desk.give_way()
  desk.add(lookup(2))
  expect desk.steps(1s) == [:stop(:short_of_memory)]
  expect desk.gone(:killed(15), at(2s)) == :short_of_memory
  expect desk.steps(2s) == [:start, :ask(lookup(2))] and desk.crashes.in_a_row == 0
}

test "one copy serves the longest line that there can be" {
  var desk = desk_with(List.filled_by(10_000, caller => caller))
  for caller in 0..10_000 {
    expect desk.steps(1s * caller) == [] and desk.idle_since() is none
    expect desk.answered(at(1s * caller)) == caller
    expect desk.steps(1s * caller) == if caller < 9_999 { [:ask(lookup(caller + 1))] } else { [] }
  }
}

// Returns a desk whose helper was started by a wake at 0s.
fn woken_desk() -> Desk {
  var desk = Desk.new(policy)
  expect desk.wake(at(0s)) == :waking and desk.steps(0s) == [:start]
  desk
}

test "a woken helper is asked nothing, and is idle from its start or the last wake" {
  var desk = woken_desk()
  expect desk.idle_since() == at(0s)
  expect desk.wake(at(10m)) == :already_awake and desk.steps(20m - 1us) == []
  expect desk.steps(20m) == [:stop(:unused)]
}

test "a wake gives an answer no more time" {
  var desk = desk_with([1])
  expect desk.wake(at(1m)) == :already_awake and desk.deadline() == at(2m)
}

test "a wake is good for one start" {
  var desk = woken_desk()
  if each(false, true) { expect desk.wake(at(0s)) == :already_awake }
  expect desk.crash(1s) == []
}

test "wakes that come while a helper is stopping get one fresh copy" {
  var desk = idle_desk()
  desk.give_way()
  expect desk.wake(at(1s)) == :waking and desk.steps(1s) == [:stop(:short_of_memory)]
  expect desk.wake(at(2s)) == :waking and desk.steps(2s) == []
  _ = desk.gone(:killed(15), at(3s))
  expect desk.steps(3s) == [:start] and desk.crash(4s) == []
}

test "woken copies that keep crashing earn a rest, which no wake cuts short or outlasts" {
  var desk = Desk.new(policy)
  for _ in 0..3 {
    expect desk.wake(at(0s)) == :waking and desk.steps(0s) == [:start] and desk.crash(0s) == []
  }

  expect desk.wake(at(29s)) == :refused(:resting(:exited(1), 1s)) and desk.steps(30s) == []
  expect desk.wake(at(30s)) == :waking and desk.steps(30s) == [:start]
}

test "closing cancels a wake, and refuses the next" {
  var desk = Desk.new(policy)
  expect desk.wake(at(0s)) == :waking
  desk.close()
  expect desk.wake(at(0s)) == :refused(:closing) and not desk.needs_copy()
}

test "a copy that has begun to exit is never late, and its crash costs the usual try" {
  var desk = desk_with([1])
  desk.first_process_exited()
  expect desk.steps(1h) == [] and desk.crash(1h) == [:start, :ask(lookup(1))]
  desk.first_process_exited()
  expect desk.crash(2h) == [:refuse(1, :crashed(:exited(1)))]
}

test "a lookup that comes after a copy has begun to exit keeps both its tries" {
  var desk = idle_desk()
  desk.first_process_exited()
  desk.add(lookup(2))
  expect desk.steps(1s) == [] and desk.crash(2s) == [:start, :ask(lookup(2))]
  expect desk.crash(3s) == [:start, :ask(lookup(2))]
}

test "closing tells the caller of a copy that has begun to exit, and doesn't renew its grace" {
  var desk = desk_with([1])
  desk.first_process_exited()
  desk.close()
  expect desk.steps(1s) == [:refuse(1, :closing)]
}

// What may befall a helper that answers all that it's asked, and only ever exits with 0.
type Event = wake | look_up | greets_too_much | gives_way | begins_to_exit | exits | idles

test "however a healthy helper is woken and left, it never crashes" (events: List<Event>) {
  var desk = Desk.new(policy), time = 0s
  for number, event in events {
    is_idle = desk.idle_since() is not none
    match event {
      :wake => { expect desk.wake(at(time)) is not :refused(_) }
      :look_up => desk.add(lookup(number))
      :greets_too_much => if is_idle and not desk.has_answered { desk.spoke_first() }
      :gives_way => if is_idle { desk.give_way() }
      :begins_to_exit => if is_idle { desk.first_process_exited() }
      :exits => if desk.phase is not :asleep { _ = desk.gone(:exited(0), at(time)) }
      :idles => time += 10m
    }

    is_needed = desk.is_wake_pending or not desk.waiting.is_empty()
    expect is_needed or not desk.steps(time).has(:start)
    while desk.steps(time).any(deed => deed is :ask(_)) { _ = desk.answered(at(time)) }
    expect desk.crashes.in_a_row == 0
  }
}
