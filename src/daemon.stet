// The event loop. It tells each desk what has happened, and carries out the steps that they ask
// for. Its parts in daemon/ notice exits, deliver answers, report to callers and make room.
part daemon/exits, daemon/output, daemon/reports, daemon/room

import children { Children }
import conns
import exec
import net
import sockets
import tasks
import unix
import ./answers { Reader }
import ./callers { Callers }
import ./config { Config }
import ./desk { Caller, Desk, Step, WakeOutcome }
import ./exit_watch { ExitWatch }
import ./folder { Occupancy }
import ./held_output { HeldOutput }
import ./helper { Helpers }
import ./holdups { HoldUps }
import ./messages
import ./pressure
import ./proc
import ./queue { Queue }
import ./station { Station, tally }
import ./status
import ./wire { Reply }

const folder_check_interval = 1s

// Why the daemon shuts down.
pub type Ending = signaled | lost_sockets

type Daemon {
  occupancy: Occupancy,
  stations: List<Station>,
  callers: Callers,
  helpers: Helpers,
  queue: Queue,
  memory_limits: pressure.Limits,
  hold_ups: HoldUps,
  available_bytes: Int = 0,  // When memory was last measured.
  next_memory_check: MonotonicTime = MonotonicTime.distant_past(),
  next_folder_check: MonotonicTime = MonotonicTime.distant_past(),
  ending: Ending? = none,
}
  // Every lookup came from `Callers.next`. So it's this user's, and the next has a new number.
  claim every station in @stations { @callers.named.has_all(station.desk.known) }

  // A dictionary is queued just while it has lookups or a wake, and no copy. So none is left out or
  // started for nobody.
  claim every at, station in @stations { @queue.order.has(at) == station.desk.needs_copy() }

  // Each question meets an empty reader, so its answer has nothing that was read before it was
  // sent.
  claim every station in @stations {
    if station.desk.phase is :asleep | :idle(_) { station.reader.held().is_empty() }
  }

// Serves until a signal arrives or the sockets are lost, and every helper has then gone.
pub fn serve(settings: Config, sockets_folder: Path) -> Ending {
  claim before Callers.listen(at, _) { folder.occupy(at) returned _ }

  // The folder and its files are made once, at the start. Nothing is made again or cleared away.
  claim folder.occupy.calls.size <= 1 and Callers.listen.calls.size <= 1
  claim never uses files except [files.read, folder.occupy, exec.start]
  claim never uses net.listen_at except [Callers.listen]

  // Each of these is only done by a function whose claims say when it may be.
  claim never uses Desk.give_way except [Daemon.make_room]
  claim never uses Daemon.make_room except [Daemon.check_memory]
  claim never uses Callers.next except [Daemon.take_caller_events]
  claim never uses Desk.hang_up except [Daemon.take_caller_events]
  claim never uses Desk.add except [Daemon.take_caller_events]
  claim never uses Desk.wake except [Daemon.take_caller_events]
  claim never uses Desk.answered except [Daemon.parse_output]
  claim never uses Desk.first_process_exited except [Daemon.look_for_exit]
  claim never uses Desk.gone except [Station.note_gone]
  claim never uses Station.note_gone except [Daemon.take_helper_events]
  claim never uses Desk.misbehaved except [Daemon.parse_output, Desk.next_step]
  claim never uses Desk.spoke_first except [Daemon.parse_output]
  claim never uses Desk.excuse except [Daemon.wait_for_event]
  claim never uses Desk.close except [Daemon.close]
  claim never uses Daemon.close except [Daemon.wait]
  claim never uses Desk.next_step except [Daemon.take_steps]
  claim never uses Daemon.carry_out except [Daemon.take_steps]
  claim never uses Daemon.start_first except [Daemon.start_queued]
  claim never uses Daemon.start_queued except [Daemon.catch_up]
  claim never uses Desk.start except [Daemon.start_first]
  claim never uses Helpers.start except [Daemon.start_first]
  claim never uses Helpers.stop except [Daemon.carry_out]
  claim never uses Helpers.send except [Daemon.carry_out]
  claim never uses exec.start except [Helpers.start]
  claim never uses Children.send except [Helpers.send]
  claim never uses Children.set_time_limit except [Helpers.stop]
  claim never uses Exec.signal except [Helpers.stop, Children.add, Children.wait]

  // Callers are only written to by three functions, whose claims say who may be sent what.
  // `Helpers` has connections too, but those are terminals.
  claim never uses conns.Conns.add except [Callers.admit, Helpers.start]
  claim never uses conns.Conns.send except [Callers.reply, Callers.check_still_there, Helpers.send]
  claim never uses Net.write except [
    callers.turn_away,
    conns.Conns.add,
    conns.Conns.wait,
    conns.Conns.wait_and_accept,
    Children.wait,
  ]

  sockets.receive_signals([:int, :term, :hup, :cont], signals => {
    var occupancy = folder.occupy(sockets_folder)
    _ = proc.available_bytes()  // Without /proc, it's better not to start.
    names = settings.dictionaries.map(each => each.name)
    callers = Callers.listen(sockets_folder, names)
    occupancy.note_sockets(names)
    var daemon = Daemon {
      occupancy,
      stations: settings.dictionaries.map(Station.new),
      callers,
      helpers: Helpers.new(),
      queue: Queue.new(settings.room_wait.duration),
      memory_limits: settings.memory_limits(),
      hold_ups: HoldUps.new(Clock.monotonic()),
    }

    Log.line("ready, with sockets in {sockets_folder.display()}")
    while not daemon.is_finished() and not tasks.is_canceled() {
      daemon.wait(signals, at_most: forever)
      daemon.catch_up(daemon.hold_ups.listened_until)
      if daemon.is_memory_check_due() { daemon.check_memory(signals) }
    }

    daemon.ending else :signaled  // Being canceled is a request to stop, too.
  })
}

// Makes a change that may give a dictionary work or take it away, or start or end a copy. The
// dictionary then joins the queue, keeps its place or leaves. It's inline so that the proofs can
// see each change.
inline fn Daemon.change_station<T>(
  edit self,
  at: Int,
  now: MonotonicTime,
  change: fn(edit Station) -> T,
) -> T {
  outcome = change(edit @stations[at])
  @queue.update(at, @stations[at].desk.needs_copy(), now)
  outcome
}

fn Daemon.is_finished(self) -> Bool {
  @ending is not none and @helpers.is_empty() and @callers.is_empty()
}

// Waits for an event or a deadline, and begins to shut down if there's a reason to. Every loop goes
// through here, so no amount of work keeps the folder from being checked.
fn Daemon.wait(edit self, signals: sockets.SignalQueue, at_most: Duration) {
  // The daemon only stops by itself once its sockets were found to be lost, and then it does.
  claim before Daemon.close(_, why) {
    match why {
      :signaled => Daemon.wait_for_event returned some(:int | :term | :hup)
      :lost_sockets => Occupancy.is_lost returned true
    }
  }

  claim after Occupancy.is_lost returned true { Daemon.close(ending: :lost_sockets) called }

  signal = @wait_for_event(signals, at_most)
  if @ending is not none { return }
  if signal is some(:int | :term | :hup) {
    @close(:signaled)
  } else if Clock.monotonic() >= @next_folder_check {
    @next_folder_check = Clock.monotonic() + folder_check_interval
    if not @occupancy.is_lost() { return }
    Log.line("stopping, because its sockets are gone from {@occupancy.folder.display()}")
    @close(:lost_sockets)
  }
}

// This is the only time that questions are sent and answers are read, so it's also where the
// helpers are excused for hold-ups.
fn Daemon.wait_for_event(
  edit self,
  signals: sockets.SignalQueue,
  at_most: Duration,
) -> unix.SignalKind? {
  claim if result is some(kind) { sockets.SignalQueue.next returned some(kind) }

  began = Clock.monotonic()
  for at, edit station in @stations {
    if @hold_ups.time_away(at, began) is some(time) { station.desk.excuse(time.from, time.until) }
  }

  wait = @hold_ups.begin_wait(began, min(@time_to_next_deadline(), at_most))
  (_, first_signal) = tasks.race(
    () => tasks.cancel_when_with(edit @helpers, () => @callers.wait(), (edit all) => all.wait()),
    () => signals.next(wait.timeout),
  )

  // After a suspension, SIGCONT may lose the race to the events that came meanwhile.
  signal = first_signal else signals.next(0s)
  was_suspended = signal is some(:cont)
  if @hold_ups.end_wait(wait, was_suspended, Clock.monotonic()) is some(time) {
    for edit station in @stations { station.desk.excuse(time.from, time.until) }
  }

  signal
}

fn Daemon.time_to_next_deadline(self) -> Duration {
  var deadlines = @stations.filter_map(station => station.desk.deadline())
  for station in @stations {
    if station.desk.asker() is not none { deadlines.push(station.exit_watch.next_look) }
  }

  if not @helpers.is_empty() { deadlines.push(@next_memory_check) }
  if @queue.deadline() is some(time) { deadlines.push(time) }
  if @ending is none { deadlines.push(@next_folder_check) }
  if deadlines.min() is some(time) { max(time - Clock.monotonic(), 0s) } else { forever }
}

fn Daemon.close(edit self, ending: Ending) {
  @ending = ending
  @callers.close()
  for at in 0..@stations.size {
    @change_station(at, Clock.monotonic(), (edit station) => station.desk.close())
  }
}

// Every event is taken before any step. So output that has already arrived is never taken
// for the answer to a later question.
fn Daemon.catch_up(edit self, now: MonotonicTime) {
  // A desk is never replaced, which would lose its line and its count of crashes. Nor is the queue.
  claim never uses Desk.new
  claim never uses Queue.new

  @take_helper_events(now)

  // If the daemon was held up, the queue mustn't be acted on for callers who have gone meanwhile.
  // This comes after the helpers' events, since each copy that has gone makes a check due.
  if @queue.is_check_due(now) { @callers.look_for_hang_ups() }
  requests = @take_caller_events(now)

  for at in 0..@stations.size {
    @follow_exit(at, now)
    @take_steps(at, now)
  }

  if @queue.is_check_due(now) { @start_queued() }
  @report(requests)
}

fn Daemon.take_helper_events(edit self, now: MonotonicTime) {
  // A copy only counts as gone once the system has said so.
  claim before Station.note_gone(_, _, _) { last Helpers.next returned some(:gone(_, _, _)) }

  while @helpers.next() is some(event) {
    match event {
      :output(at, bytes) => @hold_or_parse_output(at, bytes, now)
      :gone(at, last_output, result) => {
        if last_output is some(bytes) { @hold_or_parse_output(at, bytes, now) }
        @parse_held_output(at, left_nothing: result.complete, now)
        @change_station(at, now, (edit station) => station.note_gone(result, now))
        @queue.check_now(now)
        @next_memory_check = now
      }
    }
  }
}

fn Daemon.take_caller_events(edit self, now: MonotonicTime) -> Requests {
  // A lookup is withdrawn just when its caller hangs up.
  claim after Callers.next returned some(:hung_up(_, _)) { Desk.hang_up called }
  claim before Desk.hang_up(_, caller) {
    last Callers.next returned some(:hung_up(_, gone)) and gone == caller
  }

  // Every lookup puts a question in a desk's line, and nothing else does.
  claim after Callers.next returned some(:asked(_, _)) { Desk.add called }
  claim before Desk.add(_, added) {
    last Callers.next returned some(:asked(_, lookup)) and lookup == added
  }

  // A desk is woken just when a caller asks for that.
  claim before Desk.wake(_, _) { last Callers.next returned some(:wants_wake(_, _)) }
  claim after Callers.next returned some(:wants_wake(_, _)) { Desk.wake called }

  // A wake is never taken for a copy that had exited by the time that the wake was read.
  claim before Desk.wake(_, _) {
    after Callers.next returned _ { Daemon.look_for_exit called }
  }

  claim result.are_all_from(@callers.trusted)

  var requests = Requests {}
  while @callers.next() is some(event) {
    invariant requests.are_all_from(@callers.trusted)

    match take event {
      :asked(at, lookup) => @change_station(at, now, (edit station) => station.desk.add(lookup))
      :hung_up(at, caller) =>
        @change_station(at, now, (edit station) => station.desk.hang_up(caller))
      :wants_status(caller) => requests.status_callers.push(caller)
      :wants_wake(at, caller) => {
        @look_for_exit(at)
        outcome = @change_station(at, now, (edit station) => station.desk.wake(now))
        requests.wakes.push(Wake { caller, dictionary: at, outcome })
      }
    }
  }

  requests
}

fn Daemon.take_steps(edit self, at: Int, now: MonotonicTime) {
  // It does what the desk asks for, and nothing else, until the desk has no more to ask.
  claim before Daemon.carry_out(_, key, step) {
    key == at and last Desk.next_step returned some(asked) and asked == step
  }

  claim Daemon.carry_out.calls.size == Desk.next_step.calls.size - 1
  claim last Desk.next_step returned none

  while @change_station(at, now, (edit station) => station.desk.next_step(now)) is some(step) {
    @carry_out(at, step)
  }
}

fn Daemon.carry_out(edit self, at: Int, step: Step) {
  proved require if step is :refuse(caller, _) { @callers.trusted.has(caller) }

  // Each step is done once, to this dictionary's helper or to the caller that it names.
  claim Helpers.send.calls.size == if step is :ask(_) { 1 } else { 0 }
  claim Helpers.stop.calls.size == if step is :stop(_) { 1 } else { 0 }
  claim Callers.reply.calls.size == if step is :refuse(_, _) { 1 } else { 0 }
  claim before Helpers.send(_, key, bytes) {
    key == at and step is :ask(lookup) and bytes == lookup.question + ['\n']
  }

  claim before Helpers.stop(_, key, grace) {
    key == at and grace == (old @stations)[at].dictionary.grace.duration
  }

  claim before Callers.reply(_, caller, reply) {
    step is :refuse(refused, _) and caller == refused and reply is :error(_)
  }

  edit station = @stations[at]
  match step {
    :ask(lookup) => {
      @hold_ups.note_question(at)
      @helpers.send(at, concat([lookup.question, "\n"]))
    }
    :stop(reason) => {
      station.log("stopping, because {messages.reason(reason)}")
      @helpers.stop(at, station.dictionary.grace.duration)
    }
    :refuse(caller, why) => @callers.reply(caller, station.refusal(why))
  }
}
