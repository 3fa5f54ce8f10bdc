// One dictionary's desk: the line of lookups, and what its helper is doing. The daemon tells a desk
// what has happened, and then carries out each `next_step`. Nothing here touches the system.
//
// A copy of the helper may have several processes. Its *exit* is that of the first one, and it's
// *gone* once they have all ended.
import ./crashes { Crashes, Fault }

// Names one connection, which carries one lookup. The daemon never uses a number twice.
pub type Caller = Int

pub data Lookup { caller: Caller, question: List<u8> }

pub data Policy { idle_limit: Duration, answer_limit: Duration, rest_time: Duration }

// Why a copy of the helper goes.
pub type Reason =
  | unused
  | short_of_memory
  | room_for(name: Text)  // This dictionary was first in the queue.
  | spoke_first  // It was woken, and wrote more than its greeting before it was asked anything.
  | closing
  | finished  // It exited cleanly by itself, after an answer or before it was asked anything.
  | crashed(Fault)

pub type Phase =
  | asleep
  | idle(since: MonotonicTime)
  // The caller may have hung up since. The helper still has to finish that answer. `since` is when
  // it was asked, put off by any time that has been excused.
  | answering(caller: Caller, since: MonotonicTime)
  // Its first process has exited by itself, and the rest are stopping. It gets no more questions,
  // but may have written this caller's answer first.
  | exiting(asker: Caller?)
  | dismissed(Reason)  // It's about to be told to stop.
  | leaving(Reason)    // It has been told to stop, and gets no more questions.

// Whether there's a copy that takes questions, as it hasn't exited and isn't meant to go.
pub fn Phase.is_at_work(self) -> Bool {
  claim result == @is_idle_or_answering()

  self is :idle(_) | :answering(_, _)
}

// What the claims mean by being at work.
pub spec fn Phase.is_idle_or_answering(self) -> Bool { self is :idle(_) | :answering(_, _) }

pub type Refusal = closing | crashed(Fault) | resting(Fault, left: Duration)

pub type WakeOutcome = waking | already_awake | refused(Refusal)

pub type Step =
  | ask(Lookup)              // Send the helper this question.
  | stop(Reason)             // Ask it to exit, and kill it if it doesn't.
  | refuse(Caller, Refusal)  // Send this caller an error.

// A crash that happened during this caller's turn.
data Mishap { caller: Caller, fault: Fault, may_retry: Bool }

pub type Desk {
  pub readonly policy: Policy,
  pub readonly phase: Phase = :asleep,
  // A lookup stays here until it has a reply, so it outlasts the copy that was asked.
  pub readonly waiting: List<Lookup> = [],
  pub readonly crashes: Crashes = Crashes.new(),
  pub readonly has_answered: Bool = false,     // Whether the present copy has.
  pub readonly is_wake_pending: Bool = false,  // Whether a wake is waiting for the next copy.
  mishap: Mishap? = none,
  is_closing: Bool = false,
  pub readonly known: ProofOnly<SpecSet<Caller>> = proof_only(SpecSet<Caller>()),  // All so far.
  last_asked: ProofOnly<Lookup?> = proof_only(none),
}
  // No caller is in the line twice.
  claim every lookup in @waiting { @known.has(lookup.caller) }
  claim every i in 0..@waiting.size {
    every j in 0..i { @waiting[i].caller != @waiting[j].caller }
  }

  // The number of the caller who's being answered belongs to no other lookup, even after a hang-up.
  claim if @asker() is some(asker) {
    @known.has(asker) and every i, lookup in @waiting {
      if lookup.caller == asker { i == 0 and @last_asked == lookup }
    }
  }

  claim every method except [add] { identical(@known, old @known) }
  claim every method except [next_step] { @last_asked == old @last_asked }

  // Only `next_step` may judge a helper unused, since it checks that nobody is waiting.
  claim if @phase is :dismissed(reason) {
    reason is :short_of_memory | :room_for(_) | :spoke_first | :crashed(_)
  }

  // A method that's added later can't drop a lookup, or forget a copy that's running.
  claim every method except [add, hang_up, answered, next_step] { @waiting == old @waiting }
  claim every method except [gone] { old @phase is :asleep or @phase is not :asleep }
  claim every method except [start] { old @phase is not :asleep or @phase is :asleep }

  // A copy whose first process has exited is never put back to work.
  claim every method {
    if old @phase is :exiting(_) { not @phase.is_idle_or_answering() }
  }

  // Only a wake asks for a copy with no lookup, and only a start or a shutdown ends its wait.
  claim every method except [wake, start, close] { @is_wake_pending == old @is_wake_pending }

  // Each reason to stop a helper has one source.
  claim every method except [give_way, misbehaved, spoke_first] {
    if @phase is :dismissed(_) { @phase == old @phase }
  }

  claim every method except [next_step] {
    if @phase is :leaving(_) { @phase == old @phase }
  }
  claim every method except [close] { @is_closing == old @is_closing }
  claim every method { @policy == old @policy }

  // Only the first in the line can have been through a crash, so no lookup ever gets a try back.
  claim if @mishap is some(mishap) {
    @known.has(mishap.caller) and every i, lookup in @waiting {
      if lookup.caller == mishap.caller {
        i == 0 and if @asker() is some(asker) { asker == mishap.caller }
      }
    }
  }

  claim every method except [add, note_crash] {
    every lookup in @waiting {
      @tries_left(lookup.caller) <= (old self).tries_left(lookup.caller)
    }
  }

  claim every method except [answered, misbehaved, gone, note_crash, next_step] {
    @crashes == old @crashes and @mishap == old @mishap and @has_answered == old @has_answered
  }

// How many more copies may crash over this caller's lookup.
spec fn Desk.tries_left(self, caller: Caller) -> Int {
  match @mishap {
    some(mishap) if mishap.caller == caller => if mishap.may_retry { 1 } else { 0 }
    else => 2
  }
}

pub fn Desk.new(policy: Policy) -> Desk { Desk { policy } }

// The caller whose question the copy was sent, and hasn't answered.
pub fn Desk.asker(self) -> Caller? {
  match @phase {
    :answering(caller, _) => caller
    :exiting(asker) => asker
    :asleep | :idle(_) | :dismissed(_) | :leaving(_) => none
  }
}

pub fn Desk.add(edit self, take lookup: Lookup) {
  proved require not @known.has(lookup.caller)
  claim @known == (old @known).with_key((old lookup).caller)
  claim @waiting == old @waiting + [old lookup] and @phase == old @phase
  claim @tries_left((old lookup).caller) == 2

  @known = proof_only(@known.with_key(lookup.caller))
  @waiting.push(lookup)
}

pub fn Desk.hang_up(edit self, caller: Caller) {
  claim @waiting == (old @waiting).filter(lookup => lookup.caller != caller)
  claim every lookup in @waiting { lookup.caller != caller }

  // The helper isn't free until it has finished, or the next caller would get this one's answer.
  claim @phase == old @phase

  @waiting.retain(lookup => lookup.caller != caller)
}

// The user wants the helper running, but has nothing to ask it yet.
pub fn Desk.wake(edit self, now: MonotonicTime) -> WakeOutcome {
  // It adds no question, and all that it does to a copy is to begin its idle time again.
  claim @waiting == old @waiting
  claim @phase
    == if result is :already_awake and old @phase is :idle(_) { :idle(now) } else { old @phase }
  claim @is_wake_pending == (old @is_wake_pending or result is :waking)

  claim (result is :refused(_)) == (@is_closing or (old self).rest(now) is not none)
  claim result is :refused(_) or (result is :already_awake) == (old @phase).is_idle_or_answering()

  if @general_refusal(now) is some(refusal) { return :refused(refusal) }
  match @phase {
    :idle(_) => @phase = :idle(now)
    :answering(_, _) => {}
    :asleep | :exiting(_) | :dismissed(_) | :leaving(_) => {
      @is_wake_pending = true
      return :waking
    }
  }

  :already_awake
}

// Whether lookups or a wake are waiting, and there's no copy.
pub fn Desk.needs_copy(self) -> Bool {
  @phase is :asleep and (@is_wake_pending or not @waiting.is_empty())
}

// The dictionary's turn has come. Returns whether to start a copy, which the desk takes as done.
pub fn Desk.start(edit self, now: MonotonicTime) -> Bool {
  // A copy starts only when a lookup or a wake needs one and the last is gone.
  claim if result { (old self).needs_copy() and @phase == :idle(now) } else { @phase == old @phase }

  // It isn't started during a rest or a shutdown, or for a lookup with no tries left.
  claim result
    == ((old self).needs_copy()
      and (old self).rest(now) is none
      and not @is_closing
      and (@waiting.is_empty() or @tries_left(@waiting[0].caller) > 0))

  // A wake is good for one turn.
  claim @is_wake_pending == (old @is_wake_pending and old @phase is not :asleep)

  if not @needs_copy() { return false }
  @is_wake_pending = false
  if @general_refusal(now) is not none or @refusal(now) is not none { return false }
  @phase = :idle(now)
  true
}

// The helper has finished an answer. Returns who gets it, or none if that caller has hung up.
pub fn Desk.answered(edit self, now: MonotonicTime) -> Caller? {
  require @asker() is not none
  claim (old self).asker() is some(asker) and match result {
    some(caller) => caller == asker
      and (old @waiting).first()?.caller == asker
      and (old @waiting).first() == @last_asked
      and @waiting == (old @waiting)[1..]
    none => @waiting == old @waiting and every lookup in @waiting { lookup.caller != asker }
  }

  claim @phase == (if old @phase is :exiting(_) { :exiting(none) } else { :idle(now) })
  claim @has_answered
  claim @crashes.adds_answer(old @crashes) and @mishap == old @mishap

  is_still_there = @asker() is some(asker) and @waiting.first()?.caller == asker
  @phase = if @phase is :exiting(_) { :exiting(none) } else { :idle(now) }
  @has_answered = true
  @crashes.note_answer()
  if is_still_there { @waiting.remove(0).caller } else { none }
}

// The copy isn't gone yet, but its output can't be trusted any more.
pub fn Desk.misbehaved(edit self, fault: Fault, now: MonotonicTime) {
  require @phase.is_at_work() or @phase is :exiting(_)
  claim @phase == :dismissed(:crashed(fault)) and @waiting == old @waiting

  // It counts as a crash, and the lookup isn't tried again.
  claim @crashes.adds_crash(old @crashes, fault, now) and @has_answered == old @has_answered
  claim if (old self).asker() is some(caller) {
    @mishap == Mishap { caller, fault, may_retry: false }
  } else {
    @mishap == old @mishap
  }

  @note_crash(fault, may_retry: false, now)
  @phase = :dismissed(:crashed(fault))
}

// The copy can't be trusted, but this is no crash. One that's asked as it starts is never caught at
// it, so a rest would refuse lookups that would have been answered with no wake.
pub fn Desk.spoke_first(edit self) {
  require @phase is :idle(_) | :exiting(none) and not @has_answered
  claim @phase == :dismissed(:spoke_first)

  @phase = :dismissed(:spoke_first)
}

// The copy's first process has exited. Only `gone` tells how, so nothing is held against it yet.
pub fn Desk.first_process_exited(edit self) {
  require @phase.is_at_work()
  claim @phase == :exiting((old self).asker())

  @phase = :exiting(@asker())
}

// The helper, and every process that it started, is gone. `ending` says how it went, which is only
// held against it if it wasn't meant to go.
pub fn Desk.gone(edit self, ending: Fault, now: MonotonicTime) -> Reason {
  claim @phase is :asleep and @waiting == old @waiting and not @has_answered

  // Being retired is no crash, and nor is a clean exit after an answer or before any question.
  // Every other exit is.
  spec is_crash = old @phase is not :dismissed(_) | :leaving(_)
    and not (ending is :exited(0) and (old @has_answered or (old self).asker() is none))
  claim if is_crash {
    @crashes.adds_crash(old @crashes, ending, now)
  } else {
    @crashes == old @crashes
  }

  // A helper that exits cleanly and owes nobody an answer is never brought nearer to a rest.
  claim if ending is :exited(0) and (old self).asker() is none { @crashes == old @crashes }

  // A crash uses one try of the lookup that was being answered, and costs nobody else.
  claim if is_crash and (old self).asker() is some(asker) {
    @tries_left(asker) == max((old self).tries_left(asker) - 1, 0) and @mishap?.fault == ending
  } else {
    @mishap == old @mishap
  }

  reason: Reason = match @phase {
    :dismissed(given) | :leaving(given) => given
    else => if ending is :exited(0) and (@has_answered or @asker() is none) {
      :finished
    } else {
      // It may have been dying already when it was asked, so the lookup gets one more try.
      is_retry = @asker() is some(asker) and @mishap?.caller == asker
      @note_crash(ending, may_retry: not is_retry, now)
      :crashed(ending)
    }
  }

  @phase = :asleep
  @has_answered = false
  reason
}

fn Desk.note_crash(edit self, fault: Fault, may_retry: Bool, now: MonotonicTime) {
  @crashes.add(fault, now)
  if @asker() is some(caller) { @mishap = Mishap { caller, fault, may_retry } }
}

// When the helper last finished an answer or was woken, if it has had nothing to do since.
pub fn Desk.idle_since(self) -> MonotonicTime? {
  claim (result is not none) == (@waiting.is_empty() and @phase is :idle(_))
  claim if result is some(since) { @phase == :idle(since) }

  if @waiting.is_empty() and @phase is :idle(since) { since } else { none }
}

// Retires the helper to free its memory, for the queued dictionary of this name if there is one.
pub fn Desk.give_way(edit self, queued: Text? = none) {
  require @idle_since() is not none
  claim @waiting == old @waiting and match queued {
    some(name) => @phase == :dismissed(:room_for(name))
    none => @phase == :dismissed(:short_of_memory)
  }

  @phase = :dismissed(if queued is some(name) { :room_for(name) } else { :short_of_memory })
}

// The daemon is shutting down.
pub fn Desk.close(edit self) {
  claim @waiting == old @waiting and @phase == old @phase and @is_closing and not @is_wake_pending

  @is_closing = true
  @is_wake_pending = false
}

// The daemon was held up between these times, so they don't count against an answer.
pub fn Desk.excuse(edit self, from: MonotonicTime, until: MonotonicTime) {
  // Afterward the helper has just the time that it had left before, or all of it if it was asked
  // meanwhile.
  claim match old @phase {
    :answering(caller, asked) if from <= until and asked <= until => @phase
        is :answering(same, since)
      and same == caller
      and until - since == max(from - asked, 0s)
    else => @phase == old @phase
  }

  if @phase is :answering(caller, since) and max(from, since) <= until {
    @phase = :answering(caller, since + (until - max(from, since)))
  }
}

// When `next_step` will have something to do, if nothing else happens first.
pub fn Desk.deadline(self) -> MonotonicTime? {
  claim match @phase {
    :idle(since) => result == since + @policy.idle_limit
    :answering(_, since) => result == since + @policy.answer_limit
    else => result is none
  }

  match @phase {
    :idle(since) => since + @policy.idle_limit
    :answering(_, since) => since + @policy.answer_limit
    :asleep | :exiting(_) | :dismissed(_) | :leaving(_) => none
  }
}

// Why every lookup is being turned away, if the helper is resting.
pub fn Desk.rest(self, now: MonotonicTime) -> Refusal? {
  claim (result is not none)
    == (@crashes.in_a_row >= 3
      and @crashes.last is some(last)
      and now < last.time + @policy.rest_time)
  claim if result is some(refusal) {
    @crashes.last is some(last)
      and refusal == :resting(last.fault, last.time + @policy.rest_time - now)
  }

  crash = try @crashes.resting_after(@policy.rest_time, now)
  :resting(crash.fault, crash.time + @policy.rest_time - now)
}

// Returns the next thing to do, which the desk then takes as done.
pub fn Desk.next_step(edit self, now: MonotonicTime) -> Step? {
  // A lookup leaves the line only with an error, and only for one of these reasons.
  claim if result is some(:refuse(caller, refusal)) {
    (old @waiting).first()?.caller == caller and @waiting == (old @waiting)[1..] and match refusal {
      :closing => old @is_closing
      :crashed(fault) => (old self).tries_left(caller) == 0 and (old @mishap)?.fault == fault
      :resting(_, _) => (old self).rest(now) == refusal
    }
  } else {
    @waiting == old @waiting
  }

  // No step starts a copy, or forgets one.
  claim (@phase is :asleep) == (old @phase is :asleep)

  // The helper has one question at a time, in the order that they came.
  claim if result is some(:ask(lookup)) {
    old @phase is :idle(_) and lookup == @waiting[0] and @phase == :answering(lookup.caller, now)
  }

  claim @last_asked == if result is some(:ask(lookup)) { lookup } else { old @last_asked }
  claim if old @phase is :answering(_, _) | :exiting(_) | :dismissed(_) | :leaving(_) {
    @phase == old @phase or @phase is :dismissed(_) | :leaving(_)
  }

  // The desk never thinks that the helper was asked, or told to stop, when it wasn't.
  claim if @phase != old @phase {
    match @phase {
      :answering(_, _) => result is some(:ask(_))
      :leaving(_) => result is some(:stop(_))
      :asleep | :idle(_) | :exiting(_) | :dismissed(_) => false
    }
  }

  // A lookup with no tries left is never asked again, and gets its error at once.
  claim if (old @waiting).first() is some(first) and (old self).tries_left(first.caller) == 0 {
    result is some(:refuse(_, _))
  }

  // A late answer is a crash, with no second try. No other step counts as one.
  claim if result is some(:stop(_)) and (old self).is_late(now) {
    @crashes.adds_crash(old @crashes, :too_slow, now)
      and old @phase is :answering(asker, _)
      and @tries_left(asker) == 0
  } else {
    @crashes == old @crashes and @mishap == old @mishap
  }

  claim @has_answered == old @has_answered

  // While the helper rests, nobody is kept waiting.
  claim if (old self).rest(now) is not none and not (old @waiting).is_empty() {
    result is some(:refuse(_, _))
  }

  // A helper is told to stop just once, and only for a reason that's true.
  claim if result is some(:stop(reason)) {
    old @phase is not :asleep | :exiting(_) | :leaving(_)
      and @phase == :leaving(reason)
      and match reason {
        :unused =>
          @waiting.is_empty() and old @phase is :idle(since) and now >= since + @policy.idle_limit
        :short_of_memory | :room_for(_) | :spoke_first => old @phase == :dismissed(reason)
        :closing => @is_closing and @waiting.is_empty()
        :finished => false
        :crashed(fault) =>
          old @phase == :dismissed(reason) or (fault is :too_slow and (old self).is_late(now))
      }
  }

  // An answer is never cut off while it's in time, unless the daemon is shutting down.
  claim if old @phase is :answering(_, _) and not (old self).is_late(now) and not @is_closing {
    @phase == old @phase
  }

  // A lookup only waits for the helper to start, to finish an answer or to go, and nothing is
  // overdue.
  claim if result is none {
    @phase == old @phase
      and (@waiting.is_empty() or @phase is :asleep | :answering(_, _) | :exiting(_) | :leaving(_))
      and not @is_overdue(now)
      and @phase is not :dismissed(_)
      and (not @is_closing
        or (@waiting.is_empty() and @phase is :asleep | :exiting(_) | :leaving(_)))
  }

  if @refusal(now) is some(refusal) { return :refuse(@waiting.remove(0).caller, refusal) }

  if @phase is :answering(_, _) and @is_overdue(now) { @misbehaved(:too_slow, now) }

  if @reason_to_stop(now) is some(reason) {
    @phase = :leaving(reason)
    return :stop(reason)
  }

  first = try @waiting.first()
  match @phase {
    :idle(_) => {
      @phase = :answering(first.caller, now)
      @last_asked = proof_only(first)
      :ask(first)
    }
    :asleep | :answering(_, _) | :exiting(_) | :dismissed(_) | :leaving(_) => none
  }
}

// Whether the answer that's being written has had all the time that it's allowed.
spec fn Desk.is_late(self, now: MonotonicTime) -> Bool {
  @phase is :answering(_, since) and now >= since + @policy.answer_limit
}

// Why no lookup or wake is being taken.
fn Desk.general_refusal(self, now: MonotonicTime) -> Refusal? {
  if @is_closing { :closing } else { @rest(now) }
}

// Why the first lookup in the line won't be answered.
fn Desk.refusal(self, now: MonotonicTime) -> Refusal? {
  first = try @waiting.first()
  if @general_refusal(now) is some(refusal) { return refusal }
  mishap = try @mishap
  if mishap.caller == first.caller and not mishap.may_retry { :crashed(mishap.fault) } else { none }
}

pub fn Desk.is_overdue(self, now: MonotonicTime) -> Bool {
  claim result == (@is_late(now) or (@phase is :idle(since) and now >= since + @policy.idle_limit))

  @deadline() is some(deadline) and now >= deadline
}

fn Desk.reason_to_stop(self, now: MonotonicTime) -> Reason? {
  if @phase is :dismissed(reason) { return reason }
  if not @phase.is_at_work() { return none }
  if @is_closing { return :closing }
  if @idle_since() is not none and @is_overdue(now) { :unused } else { none }
}
