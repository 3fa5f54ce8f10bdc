// Notices that a copy's first process has exited, which no event tells of.
part of daemon

// Tells the desk if its copy's first process has exited.
fn Daemon.look_for_exit(edit self, at: Int) {
  claim (Helpers.has_first_process_exited called)
    == (old @stations)[at].desk.phase.is_idle_or_answering()
  claim before Helpers.has_first_process_exited(_, key) { key == at }
  claim (Desk.first_process_exited called) == (Helpers.has_first_process_exited returned true)

  edit station = @stations[at]
  if not station.desk.phase.is_at_work() { return }
  time = Clock.monotonic()
  if @helpers.has_first_process_exited(at) {
    station.desk.first_process_exited()
    station.exit_watch.look_later(time)
  } else {
    station.exit_watch = ExitWatch.new(seen_running: time)
  }
}

// Looks for an exit every so often, and always before a copy is asked or its time is up.
fn Daemon.follow_exit(edit self, at: Int, now: MonotonicTime) {
  spec desk_before = (old @stations)[at].desk
  claim if desk_before.phase is :idle(_) and not desk_before.waiting.is_empty() {
    Daemon.look_for_exit(at: at) called
  }

  edit station = @stations[at]
  is_due = now >= station.exit_watch.next_look
  if station.desk.phase is not :exiting(_) {
    has_question = station.desk.phase is :idle(_) and not station.desk.waiting.is_empty()
    if is_due or has_question or station.desk.is_overdue(now) { @look_for_exit(at) }
  } else if is_due {
    // With nothing left behind it would be gone by now. Its answer needn't wait for the rest.
    station.exit_watch.look_later(now)
    @parse_held_output(at, left_nothing: false, now)
  }
}
