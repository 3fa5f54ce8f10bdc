// One dictionary's desk: the line of lookups, and what its helper is doing. The daemon tells a desk
// what has happened, and then carries out each `next_step`. Nothing here touches the system.

// Names one connection, which carries one lookup. The daemon never uses a number twice.
pub type Caller = Int

pub data Lookup { caller: Caller, question: List<u8> }

pub data Policy { idle_limit: Duration }

// Why a copy of the helper goes.
pub type Reason = unused | closing

pub type Phase =
  | asleep
  | idle(since: MonotonicTime)
  // The caller may have hung up since. The helper still has to finish that answer.
  | answering(caller: Caller, since: MonotonicTime)
  | leaving(Reason)  // It has been told to stop, and gets no more questions.

pub type Refusal = closing

pub type Step =
  | start                    // Start a copy of the helper.
  | ask(Lookup)              // Send it this question.
  | stop(Reason)             // Ask it to exit, and kill it if it doesn't.
  | refuse(Caller, Refusal)  // Send this caller an error.

pub type Desk {
  pub readonly policy: Policy,
  pub readonly phase: Phase = :asleep,
  // A lookup stays here until it has a reply, so it outlasts the copy that was asked.
  pub readonly waiting: List<Lookup> = [],
  is_closing: Bool = false,
}

pub fn Desk.new(policy: Policy) -> Desk { Desk { policy } }

pub fn Desk.has_copy(self) -> Bool { @phase is not :asleep }

pub fn Desk.add(edit self, take lookup: Lookup) {
  claim @waiting == old @waiting + [old lookup] and @phase == old @phase

  @waiting.push(lookup)
}

pub fn Desk.hang_up(edit self, caller: Caller) {
  claim @waiting == (old @waiting).filter(lookup => lookup.caller != caller)
  claim every lookup in @waiting { lookup.caller != caller }

  // The helper isn't free until it has finished, or the next caller would get this one's answer.
  claim @phase == old @phase

  @waiting.retain(lookup => lookup.caller != caller)
}

// The helper has finished an answer. Returns who gets it, or none if that caller has hung up.
pub fn Desk.answered(edit self, now: MonotonicTime) -> Caller? {
  require @phase is :answering(_, _)
  claim old @phase is :answering(asker, _) and match result {
    some(caller) => caller == asker
      and (old @waiting).first()?.caller == asker
      and @waiting == (old @waiting)[1..]
    none => (old @waiting).first()?.caller != asker and @waiting == old @waiting
  }

  claim @phase == :idle(now)

  is_still_there = @phase is :answering(asker, _) and @waiting.first()?.caller == asker
  @phase = :idle(now)
  if is_still_there { @waiting.remove(0).caller } else { none }
}

// The helper, and every process that it started, is gone.
pub fn Desk.exited(edit self) {
  claim @phase is :asleep and @waiting == old @waiting

  @phase = :asleep
}

// The daemon is shutting down.
pub fn Desk.close(edit self) {
  claim @waiting == old @waiting and @phase == old @phase

  @is_closing = true
}

// When `next_step` will have something to do, if nothing else happens first.
pub fn Desk.deadline(self) -> MonotonicTime? {
  match @phase {
    :idle(since) => since + @policy.idle_limit
    :asleep | :answering(_, _) | :leaving(_) => none
  }
}

// Returns the next thing to do, which the desk then takes as done.
pub fn Desk.next_step(edit self, now: MonotonicTime) -> Step? {
  // A lookup leaves the line only with an error, and only for one of these reasons.
  claim if result is some(:refuse(caller, refusal)) {
    (old @waiting).first()?.caller == caller and @waiting == (old @waiting)[1..] and match refusal {
      :closing => old @is_closing
    }
  } else {
    @waiting == old @waiting
  }

  // A copy starts only when a lookup needs one and the last is gone.
  claim (result is some(:start)) == (old @phase is :asleep and @phase is not :asleep)
  claim if result is some(:start) { not @waiting.is_empty() }
  claim if old @phase is not :asleep { @phase is not :asleep }

  // The helper has one question at a time, in the order that they came.
  claim if result is some(:ask(lookup)) {
    old @phase is :idle(_) and lookup == @waiting[0] and @phase == :answering(lookup.caller, now)
  }

  claim if old @phase is :answering(_, _) | :leaving(_) {
    @phase == old @phase or @phase is :leaving(_)
  }

  // A helper is retired as unused only when it has had nothing to do for the whole limit.
  claim if result is some(:stop(:unused)) {
    @waiting.is_empty() and old @phase is :idle(since) and now >= since + @policy.idle_limit
  }

  // A lookup only waits for the helper to finish an answer or to exit, and nothing is overdue.
  claim if result is none {
    @phase == old @phase
      and (@waiting.is_empty() or @phase is :answering(_, _) | :leaving(_))
      and not @is_overdue(now)
  }

  if not @waiting.is_empty() and @is_closing { return :refuse(@waiting.remove(0).caller, :closing) }

  if @reason_to_stop(now) is some(reason) {
    @phase = :leaving(reason)
    return :stop(reason)
  }

  first = try @waiting.first()
  match @phase {
    :asleep => {
      @phase = :idle(now)
      :start
    }
    :idle(_) => {
      @phase = :answering(first.caller, now)
      :ask(first)
    }
    :answering(_, _) | :leaving(_) => none
  }
}

fn Desk.is_overdue(self, now: MonotonicTime) -> Bool {
  @deadline() is some(deadline) and now >= deadline
}

fn Desk.reason_to_stop(self, now: MonotonicTime) -> Reason? {
  match @phase {
    :asleep | :leaving(_) => none
    :idle(_) | :answering(_, _) if @is_closing => :closing
    :idle(_) if @waiting.is_empty() and @is_overdue(now) => :unused
    :idle(_) | :answering(_, _) => none
  }
}
