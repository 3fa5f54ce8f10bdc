// One dictionary's desk: the line of lookups, and what its helper is doing. The daemon tells a desk
// what has happened, and then carries out each `next_step`. Nothing here touches the system.

// Names one connection, which carries one lookup. The daemon never uses a number twice.
pub type Caller = Int

pub data Lookup { caller: Caller, question: List<u8> }

pub type Phase =
  | asleep
  | idle(since: MonotonicTime)
  // The caller may have hung up since. The helper still has to finish that answer.
  | answering(caller: Caller, since: MonotonicTime)

pub type Step =
  | start        // Start a copy of the helper.
  | ask(Lookup)  // Send it this question.

// A lookup stays in `waiting` until it's answered, so it outlasts the copy that was asked.
pub type Desk { pub readonly phase: Phase = :asleep, pub readonly waiting: List<Lookup> = [] }

pub fn Desk.new() -> Desk { Desk {} }

pub fn Desk.has_copy(self) -> Bool { @phase is not :asleep }

pub fn Desk.add(edit self, take lookup: Lookup) {
  claim @waiting == old @waiting + [old lookup] and @phase == old @phase

  @waiting.push(lookup)
}

pub fn Desk.hang_up(edit self, caller: Caller) {
  claim @waiting == (old @waiting).filter(lookup => lookup.caller != caller)
  claim every lookup in @waiting { lookup.caller != caller }

  // The helper isn't free until it has finished, or the next caller would get this one's answer.
  claim @phase == old @phase

  @waiting.retain(lookup => lookup.caller != caller)
}

// The helper has finished an answer. Returns who gets it, or none if that caller has hung up.
pub fn Desk.answered(edit self, now: MonotonicTime) -> Caller? {
  require @phase is :answering(_, _)
  claim old @phase is :answering(asker, _) and match result {
    some(caller) => caller == asker
      and (old @waiting).first()?.caller == asker
      and @waiting == (old @waiting)[1..]
    none => (old @waiting).first()?.caller != asker and @waiting == old @waiting
  }

  claim @phase == :idle(now)

  is_still_there = @phase is :answering(asker, _) and @waiting.first()?.caller == asker
  @phase = :idle(now)
  if is_still_there { @waiting.remove(0).caller } else { none }
}

// The helper, and every process that it started, is gone.
pub fn Desk.exited(edit self) {
  claim @phase is :asleep and @waiting == old @waiting

  @phase = :asleep
}

// Returns the next thing to do, which the desk then takes as done.
pub fn Desk.next_step(edit self, now: MonotonicTime) -> Step? {
  claim @waiting == old @waiting

  // A copy starts only when a lookup needs one and there's none.
  claim (result is some(:start)) == (@has_copy() and not (old self).has_copy())
  claim if result is some(:start) { not @waiting.is_empty() }
  claim if (old self).has_copy() { @has_copy() }

  // The helper has one question at a time, in the order that they came.
  claim if result is some(:ask(lookup)) {
    old @phase is :idle(_) and lookup == @waiting[0] and @phase == :answering(lookup.caller, now)
  }

  // A lookup only waits for the helper to finish an answer.
  claim if result is none {
    @phase == old @phase and (@waiting.is_empty() or @phase is :answering(_, _))
  }

  first = try @waiting.first()
  match @phase {
    :asleep => {
      @phase = :idle(now)
      :start
    }
    :idle(_) => {
      @phase = :answering(first.caller, now)
      :ask(first)
    }
    :answering(_, _) => none
  }
}
