// The event loop. It tells each desk what has happened, and carries out the steps that they ask
// for.
import children { Children }
import conns
import exec
import net
import sockets
import tasks
import unix
import ./answers { Reader }
import ./callers { Callers }
import ./config { Config }
import ./desk { Caller, Desk, Step, WakeOutcome }
import ./exits { ExitWatch }
import ./folder { Occupancy }
import ./helper { Helpers }
import ./holdups { HoldUps }
import ./messages
import ./pressure
import ./proc
import ./queue { Queue }
import ./station { Station, tally }
import ./status
import ./wire { Reply }

const memory_check_interval = 1s
const folder_check_interval = 1s

// Why the daemon shuts down.
pub type Ending = signaled | lost_sockets

data Wake { caller: Caller, dictionary: Int, outcome: WakeOutcome }

// The callers of the wake and status sockets who are waiting for a reply.
data Requests { wakes: List<Wake> = [], status_callers: List<Caller> = [] }

spec fn Requests.are_all_from(self, trusted: SpecSet<Caller>) -> Bool {
  (every wake in @wakes { trusted.has(wake.caller) })
    and every caller in @status_callers { trusted.has(caller) }
}

type Daemon {
  occupancy: Occupancy,
  stations: List<Station>,
  callers: Callers,
  helpers: Helpers,
  queue: Queue,
  memory_limits: pressure.Limits,
  hold_ups: HoldUps,
  available_bytes: Int = 0,  // When memory was last measured.
  next_memory_check: MonotonicTime = MonotonicTime.distant_past(),
  next_folder_check: MonotonicTime = MonotonicTime.distant_past(),
  ending: Ending? = none,
}
  // Every lookup came from `Callers.next`. So it's this user's, and the next has a new number.
  claim every station in @stations { @callers.named.has_all(station.desk.known) }

  // A dictionary is queued just while it has lookups or a wake, and no copy. So none is left out or
  // started for nobody.
  claim every at, station in @stations { @queue.order.has(at) == station.desk.needs_copy() }

  // Each question meets an empty reader, so its answer has nothing that was read before it was
  // sent.
  claim every station in @stations {
    if station.desk.phase is :asleep | :idle(_) { station.reader.held().is_empty() }
  }

// Serves until a signal arrives or the sockets are lost, and every helper has then gone.
pub fn serve(settings: Config, sockets_folder: Path) -> Ending {
  claim before Callers.listen(at, _) { folder.occupy(at) returned _ }

  // The folder and its files are made once, at the start. Nothing is made again or cleared away.
  claim folder.occupy.calls.size <= 1 and Callers.listen.calls.size <= 1
  claim never uses files except [files.read, folder.occupy, exec.start]
  claim never uses net.listen_at except [Callers.listen]

  // Each of these is only done by a function whose claims say when it may be.
  claim never uses Desk.give_way except [Daemon.make_room]
  claim never uses Daemon.make_room except [Daemon.check_memory]
  claim never uses Callers.next except [Daemon.take_caller_events]
  claim never uses Desk.hang_up except [Daemon.take_caller_events]
  claim never uses Desk.add except [Daemon.take_caller_events]
  claim never uses Desk.wake except [Daemon.take_caller_events]
  claim never uses Desk.answered except [Daemon.read_output]
  claim never uses Desk.began_to_exit except [Daemon.look_for_exit]
  claim never uses Desk.exited except [Station.note_exit]
  claim never uses Station.note_exit except [Daemon.take_helper_events]
  claim never uses Desk.misbehaved except [Daemon.read_output, Desk.next_step]
  claim never uses Desk.spoke_first except [Daemon.read_output]
  claim never uses Desk.excuse except [Daemon.wait_for_event]
  claim never uses Desk.close except [Daemon.close]
  claim never uses Daemon.close except [Daemon.wait]
  claim never uses Desk.next_step except [Daemon.take_steps]
  claim never uses Daemon.carry_out except [Daemon.take_steps]
  claim never uses Daemon.start_first except [Daemon.start_queued]
  claim never uses Daemon.start_queued except [Daemon.catch_up]
  claim never uses Desk.start except [Daemon.start_first]
  claim never uses Helpers.start except [Daemon.start_first]
  claim never uses Helpers.stop except [Daemon.carry_out]
  claim never uses Helpers.send except [Daemon.carry_out]
  claim never uses exec.start except [Helpers.start]
  claim never uses Children.send except [Helpers.send]
  claim never uses Children.set_time_limit except [Helpers.stop]
  claim never uses Exec.signal except [Helpers.stop, Children.add, Children.wait]

  // Callers are only written to by three functions, whose claims say who may be sent what.
  // `Helpers` has connections too, but those are terminals.
  claim never uses conns.Conns.add except [Callers.admit, Helpers.start]
  claim never uses conns.Conns.send except [Callers.reply, Callers.check_still_there, Helpers.send]
  claim never uses Net.write except [
    callers.turn_away,
    conns.Conns.add,
    conns.Conns.wait,
    conns.Conns.wait_and_accept,
    Children.wait,
  ]

  sockets.receive_signals([:int, :term, :hup, :cont], signals => {
    var occupancy = folder.occupy(sockets_folder)
    _ = proc.available_bytes()  // Without /proc, it's better not to start.
    names = settings.dictionaries.map(each => each.name)
    callers = Callers.listen(sockets_folder, names)
    occupancy.note_sockets(names)
    var daemon = Daemon {
      occupancy,
      stations: settings.dictionaries.map(Station.new),
      callers,
      helpers: Helpers.new(),
      queue: Queue.new(settings.room_wait.duration),
      memory_limits: settings.memory_limits(),
      hold_ups: HoldUps.new(Clock.monotonic()),
    }

    Log.line("ready, with sockets in {sockets_folder.display()}")
    while not daemon.is_finished() and not tasks.is_canceled() {
      daemon.wait(signals, at_most: forever)
      daemon.catch_up(daemon.hold_ups.listened_until)
      if daemon.is_memory_check_due() { daemon.check_memory(signals) }
    }

    daemon.ending else :signaled  // Being canceled is a request to stop, too.
  })
}

// Makes a change that may give a dictionary work or take it away, or start or end a copy. The
// dictionary then joins the queue, keeps its place or leaves. It's inline so that the proofs can
// see each change.
inline fn Daemon.change_station<T>(
  edit self,
  at: Int,
  now: MonotonicTime,
  change: fn(edit Station) -> T,
) -> T {
  outcome = change(edit @stations[at])
  @queue.update(at, @stations[at].desk.needs_copy(), now)
  outcome
}

fn Daemon.is_finished(self) -> Bool {
  @ending is not none and @helpers.is_empty() and @callers.is_empty()
}

fn Daemon.is_memory_check_due(self) -> Bool {
  not @helpers.is_empty() and Clock.monotonic() >= @next_memory_check
}

// Waits for an event or a deadline, and begins to shut down if there's a reason to. Every loop goes
// through here, so no amount of work keeps the folder from being checked.
fn Daemon.wait(edit self, signals: sockets.SignalQueue, at_most: Duration) {
  // The daemon only stops by itself once its sockets were found to be lost, and then it does.
  claim before Daemon.close(_, why) {
    match why {
      :signaled => Daemon.wait_for_event returned some(:int | :term | :hup)
      :lost_sockets => Occupancy.is_lost returned true
    }
  }

  claim after Occupancy.is_lost returned true { Daemon.close(ending: :lost_sockets) called }

  signal = @wait_for_event(signals, at_most)
  if @ending is not none { return }
  if signal is some(:int | :term | :hup) {
    @close(:signaled)
  } else if Clock.monotonic() >= @next_folder_check {
    @next_folder_check = Clock.monotonic() + folder_check_interval
    if not @occupancy.is_lost() { return }
    Log.line("stopping, because its sockets are gone from {@occupancy.folder.display()}")
    @close(:lost_sockets)
  }
}

// This is the only time that questions are sent and answers are read, so it's also where the
// helpers are excused for hold-ups.
fn Daemon.wait_for_event(
  edit self,
  signals: sockets.SignalQueue,
  at_most: Duration,
) -> unix.SignalKind? {
  claim if result is some(kind) { sockets.SignalQueue.next returned some(kind) }

  began = Clock.monotonic()
  for at, edit station in @stations {
    if @hold_ups.time_away(at, began) is some(time) { station.desk.excuse(time.from, time.until) }
  }

  wait = @hold_ups.begin_wait(began, min(@time_to_next_deadline(), at_most))
  (_, first_signal) = tasks.race(
    () => tasks.cancel_when_with(edit @helpers, () => @callers.wait(), (edit all) => all.wait()),
    () => signals.next(wait.timeout),
  )

  // After a suspension, SIGCONT may lose the race to the events that came meanwhile.
  signal = first_signal else signals.next(0s)
  if @hold_ups.end_wait(wait, was_suspended: signal is some(:cont), Clock.monotonic())
      is some(time) {
    for edit station in @stations { station.desk.excuse(time.from, time.until) }
  }

  signal
}

fn Daemon.time_to_next_deadline(self) -> Duration {
  var deadlines = @stations.filter_map(station => station.desk.deadline())
  for station in @stations {
    if station.desk.asker() is not none { deadlines.push(station.exit_watch.next_look) }
  }

  if not @helpers.is_empty() { deadlines.push(@next_memory_check) }
  if @queue.deadline() is some(time) { deadlines.push(time) }
  if @ending is none { deadlines.push(@next_folder_check) }
  if deadlines.min() is some(time) { max(time - Clock.monotonic(), 0s) } else { forever }
}

fn Daemon.close(edit self, ending: Ending) {
  @ending = ending
  @callers.close()
  for at in 0..@stations.size {
    @change_station(at, Clock.monotonic(), (edit station) => station.desk.close())
  }
}

// Every event is taken before any step. So output that has already arrived is never taken
// for the answer to a later question.
fn Daemon.catch_up(edit self, now: MonotonicTime) {
  // A desk is never replaced, which would lose its line and its count of crashes. Nor is the queue.
  claim never uses Desk.new
  claim never uses Queue.new

  @take_helper_events(now)

  // If the daemon was held up, the queue mustn't be acted on for callers who have gone meanwhile.
  // This comes after the helpers' events, since each copy that has gone makes a check due.
  if @queue.is_check_due(now) { @callers.look_for_hang_ups() }
  requests = @take_caller_events(now)

  for at in 0..@stations.size {
    @follow_exit(at, now)
    @take_steps(at, now)
  }

  if @queue.is_check_due(now) { @start_queued() }
  @report(requests)
}

fn Daemon.take_helper_events(edit self, now: MonotonicTime) {
  // A copy is gone only when it has exited.
  claim before Station.note_exit(_, _, _) { last Helpers.next returned some(:exited(_, _, _)) }

  while @helpers.next() is some(event) {
    match event {
      :output(at, bytes) => @take_output(at, bytes, now)
      :exited(at, last_output, result) => {
        if last_output is some(bytes) { @take_output(at, bytes, now) }
        @read_parting_words(at, left_nothing: result.complete, now)
        @change_station(at, now, (edit station) => station.note_exit(result, now))
        @queue.check_now(now)
        @next_memory_check = now
      }
    }
  }
}

fn Daemon.take_caller_events(edit self, now: MonotonicTime) -> Requests {
  // A lookup is withdrawn just when its caller hangs up.
  claim after Callers.next returned some(:hung_up(_, _)) { Desk.hang_up called }
  claim before Desk.hang_up(_, caller) {
    last Callers.next returned some(:hung_up(_, gone)) and gone == caller
  }

  // Every lookup puts a question in a desk's line, and nothing else does.
  claim after Callers.next returned some(:asked(_, _)) { Desk.add called }
  claim before Desk.add(_, added) {
    last Callers.next returned some(:asked(_, lookup)) and lookup == added
  }

  // A desk is woken just when a caller asks for that.
  claim before Desk.wake(_, _) { last Callers.next returned some(:wants_wake(_, _)) }
  claim after Callers.next returned some(:wants_wake(_, _)) { Desk.wake called }

  // A wake is never taken for a copy that had exited by the time that the wake was read.
  claim before Desk.wake(_, _) {
    after Callers.next returned _ { Daemon.look_for_exit called }
  }

  claim result.are_all_from(@callers.trusted)

  var requests = Requests {}
  while @callers.next() is some(event) {
    invariant requests.are_all_from(@callers.trusted)

    match take event {
      :asked(at, lookup) => @change_station(at, now, (edit station) => station.desk.add(lookup))
      :hung_up(at, caller) =>
        @change_station(at, now, (edit station) => station.desk.hang_up(caller))
      :wants_status(caller) => requests.status_callers.push(caller)
      :wants_wake(at, caller) => {
        @look_for_exit(at)
        outcome = @change_station(at, now, (edit station) => station.desk.wake(now))
        requests.wakes.push(Wake { caller, dictionary: at, outcome })
      }
    }
  }

  requests
}

// Tells how things stand once the queue has been checked. So a wake's reply can tell of a failed
// start, and only those that couldn't start at once are said to wait.
fn Daemon.report(edit self, requests: Requests) {
  proved require requests.are_all_from(@callers.trusted)

  for wake in requests.wakes {
    @callers.reply(wake.caller, @stations[wake.dictionary].wake_reply(wake.outcome))
  }

  for at in @queue.take_newcomers() { @stations[at].log("waiting for room") }
  for caller in requests.status_callers {
    reply = @status_reply(Clock.monotonic())
    @callers.reply(caller, reply)
  }
}

fn Daemon.status_reply(edit self, now: MonotonicTime) -> Reply {
  for at in 0..@stations.size { @look_for_exit(at) }
  reading = @measure() catch e { return :error("can't read memory use: {e}") }
  :answer(status.report(@stations, @queue.order, reading, @memory_limits, now).into_bytes())
}

// Tells the desk if its copy's first process has exited, which no event does.
fn Daemon.look_for_exit(edit self, at: Int) {
  claim (Helpers.has_exited called)
    == ((old @stations)[at].desk.phase is :idle(_) | :answering(_, _))
  claim before Helpers.has_exited(_, key) { key == at }
  claim (Desk.began_to_exit called) == (Helpers.has_exited returned true)

  edit station = @stations[at]
  if station.desk.phase is not :idle(_) | :answering(_, _) { return }
  time = Clock.monotonic()
  if @helpers.has_exited(at) {
    station.desk.began_to_exit()
    station.exit_watch.look_later(time)
  } else {
    station.exit_watch = ExitWatch.new(seen_running: time)
  }
}

// Looks for an exit every so often, and always before a copy is asked or its time is up.
fn Daemon.follow_exit(edit self, at: Int, now: MonotonicTime) {
  spec desk_before = (old @stations)[at].desk
  claim if desk_before.phase is :idle(_) and not desk_before.waiting.is_empty() {
    Daemon.look_for_exit(at: at) called
  }

  edit station = @stations[at]
  is_due = now >= station.exit_watch.next_look
  if station.desk.phase is not :exiting(_) {
    has_question = station.desk.phase is :idle(_) and not station.desk.waiting.is_empty()
    if is_due or has_question or station.desk.is_overdue(now) { @look_for_exit(at) }
  } else if is_due {
    // With nothing left behind it would be gone by now. Its answer needn't wait for the rest.
    station.exit_watch.look_later(now)
    @read_parting_words(at, left_nothing: false, now)
  }
}

fn Daemon.take_output(edit self, at: Int, bytes: [u8], now: MonotonicTime) {
  // Output is passed on or held, unchanged. It's only passed on if no exit was found after it came.
  claim Daemon.read_output.calls.size + ExitWatch.hold.calls.size == 1
  claim before ExitWatch.hold(_, held, _) { held == bytes }
  claim before Daemon.read_output(daemon, key, passed, _) {
    key == at
      and passed == bytes
      and Daemon.look_for_exit(at: at) called
      and daemon.stations[at].desk.phase is not :exiting(_)
  }

  @hold_ups.note_output(at, bytes.size)
  @look_for_exit(at)
  if @stations[at].desk.phase is :exiting(_) {
    @stations[at].exit_watch.hold(bytes, Clock.monotonic())
  } else {
    @read_output(at, bytes, now)
  }
}

// Reads what was held since a copy's first process exited.
fn Daemon.read_parting_words(edit self, at: Int, left_nothing: Bool, now: MonotonicTime) {
  claim left_nothing or ExitWatch.take_all never called

  // Then it was all written before the exit, however late it was read.
  if left_nothing {
    all = @stations[at].exit_watch.take_all()
    if not all.is_empty() { @read_output(at, all, now) }
    return
  }

  // It's read by lines, since what follows the end of an answer needn't be the helper's doing.
  timely = @stations[at].exit_watch.take_timely()
  var rest = timely[..]
  while not rest.is_empty() and @stations[at].desk.asker() is not none {
    line = rest.first_items(rest.find_or_end('\n') + 1)
    @read_output(at, line, now)
    rest = rest[line.size..]
  }
}

fn Daemon.read_output(edit self, at: Int, bytes: [u8], now: MonotonicTime) {
  // What this helper's reader finished goes, unchanged, to the caller that this helper's desk
  // names.
  claim before Reader.feed(reader, chunk) {
    reader == (old @stations)[at].reader and chunk == bytes
  }

  claim before Desk.answered(desk, _) { identical(desk, (old @stations)[at].desk) }
  claim before Callers.reply(_, caller, reply) {
    last Reader.feed returned :finished(answer)
      and reply == :answer(answer)
      and last Desk.answered returned some(asker)
      and caller == asker
  }

  // A helper has misbehaved if it wrote when it wasn't asked, or too much, and not otherwise.
  spec desk_before = (old @stations)[at].desk
  spec was_idle = desk_before.phase is :idle(_) | :exiting(none) and desk_before.has_answered
  claim before Desk.misbehaved(_, _, _) {
    was_idle or last Reader.feed returned :overran | :too_long
  }

  claim if was_idle { Desk.misbehaved called }
  claim after Reader.feed returned :overran | :too_long { Desk.misbehaved called }

  // A woken copy may write its greeting before its first question, and is stopped for any more.
  spec was_unasked = desk_before.phase is :idle(_) | :exiting(none) and not desk_before.has_answered
  claim Reader.skip_greeting.calls.size == if was_unasked { 1 } else { 0 }
  claim (Desk.spoke_first called) == (Reader.skip_greeting returned false)

  // No answer is lost on the way.
  claim if desk_before.asker() is not none { Reader.feed.calls.size == 1 }
  claim after Reader.feed returned :finished(_) { Desk.answered called }
  claim after Desk.answered returned some(_) { Callers.reply called }

  edit station = @stations[at]
  match station.desk.phase {
    :answering(_, _) | :exiting(some(_)) => match take station.reader.feed(bytes) {
      :unfinished => {}
      :finished(answer) => {
        // It has loaded, and might be retired before the next check could learn its size.
        if not station.desk.has_answered { @next_memory_check = now }
        if station.desk.answered(now) is some(caller) { @callers.reply(caller, :answer(answer)) }
      }
      :overran => station.desk.misbehaved(:out_of_step(station.dictionary.answers), now)
      :too_long => station.desk.misbehaved(:too_long, now)
    }
    :idle(_) | :exiting(none) if not station.desk.has_answered => {
      if not station.reader.skip_greeting(bytes) { station.desk.spoke_first() }
    }
    :idle(_) | :exiting(none) =>
      station.desk.misbehaved(:out_of_step(station.dictionary.answers), now)
    :dismissed(_) | :leaving(_) => {}
    :asleep => panic("a helper's exit is its last event")
  }
}

fn Daemon.take_steps(edit self, at: Int, now: MonotonicTime) {
  // It does what the desk asks for, and nothing else, until the desk has no more to ask.
  claim before Daemon.carry_out(_, key, step) {
    key == at and last Desk.next_step returned some(asked) and asked == step
  }

  claim Daemon.carry_out.calls.size == Desk.next_step.calls.size - 1
  claim last Desk.next_step returned none

  while @change_station(at, now, (edit station) => station.desk.next_step(now)) is some(step) {
    @carry_out(at, step)
  }
}

fn Daemon.carry_out(edit self, at: Int, step: Step) {
  proved require if step is :refuse(caller, _) { @callers.trusted.has(caller) }

  // Each step is done once, to this dictionary's helper or to the caller that it names.
  claim Helpers.send.calls.size == if step is :ask(_) { 1 } else { 0 }
  claim Helpers.stop.calls.size == if step is :stop(_) { 1 } else { 0 }
  claim Callers.reply.calls.size == if step is :refuse(_, _) { 1 } else { 0 }
  claim before Helpers.send(_, key, bytes) {
    key == at and step is :ask(lookup) and bytes == lookup.question + ['\n']
  }

  claim before Helpers.stop(_, key, grace) {
    key == at and grace == (old @stations)[at].dictionary.grace.duration
  }

  claim before Callers.reply(_, caller, reply) {
    step is :refuse(refused, _) and caller == refused and reply is :error(_)
  }

  edit station = @stations[at]
  match step {
    :ask(lookup) => {
      @hold_ups.note_question(at)
      @helpers.send(at, concat([lookup.question, "\n"]))
    }
    :stop(reason) => {
      station.log("stopping, because {messages.reason(reason)}")
      @helpers.stop(at, station.dictionary.grace.duration)
    }
    :refuse(caller, why) => @callers.reply(caller, station.refusal(why))
  }
}

// Starts dictionaries from the front of the queue, until one has to wait.
fn Daemon.start_queued(edit self) {
  // Memory is measured afresh, and only counts as unreadable if that failed.
  claim before Daemon.start_first(_, given, _) {
    last Daemon.try_to_measure returned reading and given == reading?.available
  }

  claim last Daemon.start_first returned false

  available = @try_to_measure()?.available
  now = Clock.monotonic()
  while @start_first(available, now) {}
  @queue.check_later(now)
  @next_memory_check = now
}

// Returns false if the first has to wait, or there's none. `available` is none if memory use
// couldn't be read.
fn Daemon.start_first(edit self, available: Int?, now: MonotonicTime) -> Bool {
  // Only the first in the queue starts, with its own command, and only if its desk says so.
  claim Helpers.start.calls.size <= 1
  claim before Helpers.start(_, key, dictionary) {
    (old @queue).order.first() == key
      and dictionary == (old @stations)[key].dictionary
      and last Desk.start returned true
  }

  claim after Desk.start returned true { Helpers.start called }

  // Its turn comes if there's room, or in one of the three cases, and never otherwise.
  claim not Helpers.start called or result
  claim result
    == ((old @queue).order.first() is some(first) and match available {
      none => true
      some(bytes) => pressure.fits(
        tally(old @stations, bytes),
        (old @stations)[first].need(),
        @memory_limits,
      )
        or (every station in old @stations { station.desk.phase is :asleep })
        or now >= (old @queue).first_since + @queue.room_wait
    })

  claim Desk.start called == result

  at = @queue.first() else return false
  has_room = available is some(bytes)
    and pressure.has_room(tally(@stations, bytes), @stations[at].need(), @memory_limits)
  is_alone = @stations.all(station => station.desk.phase is :asleep)
  if not (has_room or is_alone or @queue.is_overdue(now) or available is none) { return false }

  is_by_request = @stations[at].desk.is_wake_pending
  if @change_station(at, now, (edit station) => station.desk.start(now)) {
    edit station = @stations[at]
    station.start_failure = @helpers.start(at, station.dictionary)
    station.note_start(@helpers.pid(at) else 0, has_room, is_by_request, now)
  }

  // It's asked without a look for its exit. A copy that's never asked may exit with 0 at no cost,
  // so one that does so at once would be started again and again.
  @take_steps(at, now)
  true
}

fn Daemon.check_memory(edit self, signals: sockets.SignalQueue) {
  // Room is made just when it's needed, and only once the callers have been heard again.
  claim Daemon.needs_room.calls.size == 1 and Daemon.make_room.calls.size <= 1
  claim after Daemon.needs_room returned true { Daemon.make_room called }
  claim before Daemon.make_room(_, _) {
    Daemon.needs_room returned true
      and after Daemon.needs_room returned _ { Daemon.catch_up called }
  }

  now = Clock.monotonic()
  @next_memory_check = now + memory_check_interval
  if not @needs_room() { return }

  // A lookup that came while /proc was read, or while the daemon was held up, is work waiting too.
  // And a caller who has gone meanwhile needs no room.
  loop {
    @wait(signals, at_most: 0s)
    @callers.look_for_hang_ups()
    @catch_up(@hold_ups.listened_until)
    if not @callers.just_called.any(at => @stations[at].desk.idle_since() is not none) { break }
  }

  @make_room(now)
}

// The need of the first in the queue, if there is one.
fn Daemon.wanted_bytes(self) -> Int {
  if @queue.first() is some(at) { @stations[at].need() } else { 0 }
}

// Whether memory is short, or would be with the first in the queue, and no helper is leaving
// already.
fn Daemon.needs_room(edit self) -> Bool {
  claim Daemon.measure called
  claim if result {
    last Daemon.measure returned reading
      and not pressure.fits(reading, @wanted_bytes(), old @memory_limits)
  }

  claim every Daemon.measure returned reading {
    result
      or pressure.fits(reading, @wanted_bytes(), old @memory_limits)
      or any station in old @stations { station.desk.phase is :exiting(_) | :leaving(_) }
  }

  reading = @try_to_measure() else return false
  not pressure.has_room(reading, @wanted_bytes(), @memory_limits) and not @is_any_leaving()
}

// Helpers give way one at a time, since the memory of the one that's leaving may be enough.
fn Daemon.is_any_leaving(self) -> Bool {
  @stations.any(station => station.desk.phase is :exiting(_) | :leaving(_))
}

fn Daemon.make_room(edit self, now: MonotonicTime) {
  // A helper gives way only if it has no work, and none has been idle for longer.
  claim before Desk.give_way(chosen, _) {
    chosen.waiting.is_empty() and chosen.phase is :idle(since) and every station in old @stations {
      if station.desk.waiting.is_empty() and station.desk.phase is :idle(other) { since <= other }
    }
  }

  // No more go than it takes, for whoever is first in the queue by now.
  spec is_enough = pressure.fits(
    tally(old @stations, old @available_bytes),
    (old self).wanted_bytes(),
    old @memory_limits,
  )

  claim before Desk.give_way(_, _) {
    not is_enough
      and every station in old @stations { station.desk.phase is not :exiting(_) | :leaving(_) }
  }

  // The reason names the first in the queue, if there is one.
  claim before Desk.give_way(_, named) {
    match (old @queue).order.first() {
      some(first) => named == (old @stations)[first].dictionary.name
      none => named is none
    }
  }

  // One does give way, unless that's enough, another is still leaving or none has been idle for a
  // second.
  claim Desk.give_way.calls.size <= 1
  claim Desk.give_way called
    or is_enough
    or (any station in old @stations { station.desk.phase is :exiting(_) | :leaving(_) })
    or every station in old @stations {
      if station.desk.idle_since() is some(since) { now - since < 1s }
    }

  // While the callers were heard, the first may have started or left, or a helper may have exited.
  reading = tally(@stations, @available_bytes)
  if pressure.has_room(reading, @wanted_bytes(), @memory_limits) or @is_any_leaving() { return }
  at = pressure.choose(@stations.map(station => station.desk.idle_since()), now) else return
  queued: Text? = @queue.first().map(first => @stations[first].dictionary.name)
  @stations[at].desk.give_way(queued)
  @take_steps(at, now)
}

// The lookups matter more than the measurement, which the next check tries again.
fn Daemon.try_to_measure(edit self) -> pressure.Reading? {
  claim Daemon.measure.calls.size == 1
  claim match result {
    some(given) => last Daemon.measure returned reading and reading == given
    none => Daemon.measure failed _
  }

  @measure() catch e {
    Log.line("can't read memory use: {e}")
    return none
  }
}

fn Daemon.measure(edit self) -> pressure.Reading {
  processes = proc.processes()
  @available_bytes = proc.available_bytes()
  for at in 0..@stations.size { @stations[at].measure(processes, @helpers.pid(at)) }
  tally(@stations, @available_bytes)
}
