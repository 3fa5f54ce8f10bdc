const policy = Policy { idle_limit: 10m }

fn at(time: Duration) -> MonotonicTime { MonotonicTime.distant_past() + time }

fn lookup(caller: Caller) -> Lookup { Lookup { caller, question: "word {caller}".into_bytes() } }

fn Desk.steps(edit self, time: Duration) -> List<Step> {
  var steps = List<Step>()
  while @next_step(at(time)) is some(step) { steps.push(step) }
  steps
}

// Returns a desk whose helper has just been asked the first of these callers' questions.
fn desk_with(callers: [Caller]) -> Desk {
  var desk = Desk.new(policy)
  for caller in callers { desk.add(lookup(caller)) }
  expect desk.steps(0s) == [:start, :ask(lookup(callers[0]))]
  desk
}

test "nothing starts until there's a lookup" {
  var desk = Desk.new(policy)
  expect desk.steps(0s) == []
}

test "callers share one copy, and take turns" {
  var desk = desk_with([1, 2])
  desk.add(lookup(3))
  expect desk.steps(1s) == []
  expect desk.answered(at(2s)) == 1 and desk.steps(2s) == [:ask(lookup(2))]
  expect desk.answered(at(3s)) == 2 and desk.steps(3s) == [:ask(lookup(3))]
  expect desk.answered(at(4s)) == 3 and desk.steps(4s) == []
}

test "the answer for a caller who hung up goes to nobody" {
  var desk = desk_with([1, 2])
  desk.hang_up(1)
  expect desk.steps(1s) == []
  expect desk.answered(at(2s)) is none and desk.steps(2s) == [:ask(lookup(2))]
}

test "a caller who hangs up in the line loses its turn" {
  var desk = desk_with([1, 2, 3])
  desk.hang_up(2)
  expect desk.answered(at(1s)) == 1 and desk.steps(1s) == [:ask(lookup(3))]
}

test "a lookup outlasts the copy that was asked" {
  var desk = desk_with([1])
  desk.exited()
  expect desk.steps(1s) == [:start, :ask(lookup(1))]
}

// Returns a desk whose helper gave its last answer at 0s.
fn idle_desk() -> Desk {
  var desk = desk_with([1])
  expect desk.answered(at(0s)) == 1
  desk
}

test "a helper is retired once it has been idle for the limit" {
  var desk = idle_desk()
  expect desk.deadline() == at(10m)
  expect desk.steps(10m - 1us) == []
  expect desk.steps(10m) == [:stop(:unused)]
  desk.exited()
  expect desk.steps(1h) == []
}

test "a lookup at the last moment keeps the helper" {
  var desk = idle_desk()
  desk.add(lookup(2))
  expect desk.steps(10m) == [:ask(lookup(2))]
}

test "lookups that arrive during a shutdown wait for one fresh copy" {
  var desk = idle_desk()
  expect desk.steps(10m) == [:stop(:unused)]
  desk.add(lookup(2))
  desk.add(lookup(3))
  expect desk.steps(11m) == []
  desk.exited()
  expect desk.steps(11m) == [:start, :ask(lookup(2))]
  expect desk.answered(at(11m)) == 2 and desk.steps(11m) == [:ask(lookup(3))]
}

test "closing tells every caller, and stops the helper" {
  var desk = desk_with([1, 2])
  desk.close()
  expect desk.steps(1s) == [:refuse(1, :closing), :refuse(2, :closing), :stop(:closing)]
  desk.exited()
  desk.add(lookup(3))
  expect desk.steps(2s) == [:refuse(3, :closing)]
}
