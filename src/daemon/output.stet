// Turns what the helpers write into answers for their callers.
part of daemon

// All output comes here first. After an exit it's held, since the helper may not have written it.
fn Daemon.hold_or_parse_output(edit self, at: Int, bytes: [u8], now: MonotonicTime) {
  // Output is parsed or held, unchanged. It's only parsed if no exit was found after it came.
  claim Daemon.parse_output.calls.size + HeldOutput.hold.calls.size == 1
  claim before HeldOutput.hold(_, held, seen_running, _) {
    held == bytes and seen_running == (old @stations)[at].exit_watch.seen_running
  }

  claim before Daemon.parse_output(daemon, key, passed, _) {
    key == at
      and passed == bytes
      and Daemon.look_for_exit(at: at) called
      and daemon.stations[at].desk.phase is not :exiting(_)
  }

  @hold_ups.note_output(at, bytes.size)
  @look_for_exit(at)
  edit station = @stations[at]
  if station.desk.phase is :exiting(_) {
    station.held_output.hold(bytes, station.exit_watch.seen_running, Clock.monotonic())
  } else {
    @parse_output(at, bytes, now)
  }
}

// Delivers the answer that a copy wrote before it exited, if that's in what was held.
fn Daemon.parse_held_output(edit self, at: Int, left_nothing: Bool, now: MonotonicTime) {
  claim left_nothing or HeldOutput.take_all never called

  // Then it was all written before the exit, however late it was read.
  if left_nothing {
    all = @stations[at].held_output.take_all()
    if not all.is_empty() { @parse_output(at, all, now) }
    return
  }

  // It's parsed by lines, since what follows the end of an answer needn't be the helper's doing.
  timely = @stations[at].held_output.take_timely()
  var rest = timely[..]
  while not rest.is_empty() and @stations[at].desk.asker() is not none {
    line = rest.first_items(rest.find_or_end('\n') + 1)
    @parse_output(at, line, now)
    rest = rest[line.size..]
  }
}

// Takes this as the helper's own output. It delivers an answer that's finished, and tells the desk
// of any output that wasn't asked for.
fn Daemon.parse_output(edit self, at: Int, bytes: [u8], now: MonotonicTime) {
  // What this helper's reader finished goes, unchanged, to the caller that this helper's desk
  // names.
  claim before Reader.feed(reader, chunk) {
    reader == (old @stations)[at].reader and chunk == bytes
  }

  claim before Desk.answered(desk, _) { identical(desk, (old @stations)[at].desk) }
  claim before Callers.reply(_, caller, reply) {
    last Reader.feed returned :finished(answer)
      and reply == :answer(answer)
      and last Desk.answered returned some(asker)
      and caller == asker
  }

  // A helper has misbehaved if it wrote when it wasn't asked, or too much, and not otherwise.
  spec desk_before = (old @stations)[at].desk
  spec was_idle = desk_before.phase is :idle(_) | :exiting(none) and desk_before.has_answered
  claim before Desk.misbehaved(_, _, _) {
    was_idle or last Reader.feed returned :overran | :too_long
  }

  claim if was_idle { Desk.misbehaved called }
  claim after Reader.feed returned :overran | :too_long { Desk.misbehaved called }

  // A woken copy may write its greeting before its first question, and is stopped for any more.
  spec was_unasked = desk_before.phase is :idle(_) | :exiting(none) and not desk_before.has_answered
  claim Reader.skip_greeting.calls.size == if was_unasked { 1 } else { 0 }
  claim (Desk.spoke_first called) == (Reader.skip_greeting returned false)

  // No answer is lost on the way.
  claim if desk_before.asker() is not none { Reader.feed.calls.size == 1 }
  claim after Reader.feed returned :finished(_) { Desk.answered called }
  claim after Desk.answered returned some(_) { Callers.reply called }

  edit station = @stations[at]
  match station.desk.phase {
    :answering(_, _) | :exiting(some(_)) => match take station.reader.feed(bytes) {
      :unfinished => {}
      :finished(answer) => {
        // It has loaded, and might be retired before the next check could learn its size.
        if not station.desk.has_answered { @next_memory_check = now }
        if station.desk.answered(now) is some(caller) { @callers.reply(caller, :answer(answer)) }
      }
      :overran => station.desk.misbehaved(:out_of_step(station.dictionary.answers), now)
      :too_long => station.desk.misbehaved(:too_long, now)
    }
    :idle(_) | :exiting(none) if not station.desk.has_answered => {
      if not station.reader.skip_greeting(bytes) { station.desk.spoke_first() }
    }
    :idle(_) | :exiting(none) =>
      station.desk.misbehaved(:out_of_step(station.dictionary.answers), now)
    :dismissed(_) | :leaving(_) => {}
    :asleep => panic("a copy that's gone has no more events")
  }
}
