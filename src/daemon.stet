// The event loop. It tells each desk what has happened, and carries out the steps that they ask
// for.
import children
import conns
import exec
import net
import sockets
import system
import tasks
import ./callers { Callers }
import ./config { Config }
import ./desk { Caller, Desk }
import ./folder
import ./helper
import ./messages
import ./pressure
import ./proc
import ./station { Station }
import ./status
import ./wire { Reply }

const memory_check_interval = 1s

type Daemon {
  stations: List<Station>,
  callers: Callers,
  helpers: children.Children<Int>,  // Each has its station's position as its key.
  memory_limits: pressure.Limits,
  next_memory_check: MonotonicTime = MonotonicTime.distant_past(),
  is_closing: Bool = false,
}
  // Every lookup came from `Callers.next`. So it's this user's, and the next has a new number.
  claim every station in @stations { @callers.named.has_all(station.desk.known) }

  // Each question meets an empty reader, so its answer has nothing that was read before it was
  // sent.
  claim every station in @stations {
    if station.desk.phase is :asleep | :idle(_) { station.reader.held().is_empty() }
  }

// Serves until a signal arrives, and every helper has then gone.
pub fn serve(settings: Config, sockets_folder: Path) {
  claim before Callers.listen(at, _) { folder.occupy(at) returned _ }

  claim never uses Desk.give_way except [Daemon.check_memory]

  // Callers are only written to by two functions, whose claims say who may be sent what.
  claim never uses conns.Conns.add except [Callers.admit]
  claim never uses conns.Conns.send except [Callers.reply, Callers.check_still_there]
  claim never uses Net.write except [
    conns.Conns.add,
    conns.Conns.wait_and_accept,
    children.Children.wait,
  ]

  _lock = folder.occupy(sockets_folder)
  _ = proc.available_bytes()  // Without /proc, it's better not to start.
  sockets.receive_signals([:int, :term, :hup], signals => {
    var daemon = Daemon {
      stations: settings.dictionaries.map(Station.new),
      callers: Callers.listen(sockets_folder, settings.dictionaries.map(each => each.name)),
      helpers: children.Children<Int>.new(system.no_limit),
      memory_limits: settings.memory_limits(),
    }

    Log.line("ready, with sockets in {sockets_folder.display()}")
    while not daemon.is_finished() and not tasks.is_canceled() {
      daemon.wait(signals)
      daemon.catch_up(Clock.monotonic())
    }
  })
}

fn Daemon.is_finished(self) -> Bool { @is_closing and @helpers.is_empty() and @callers.is_empty() }

fn Daemon.wait(edit self, signals: sockets.SignalQueue) {
  var deadlines = @stations.filter_map(station => station.desk.deadline())
  if not @helpers.is_empty() { deadlines.push(@next_memory_check) }
  time_left = if deadlines.min() is some(time) { time - Clock.monotonic() } else { forever }
  (_, signal) = tasks.race(
    () => tasks.cancel_when_with(edit @helpers, () => @callers.wait(), (edit all) => all.wait()),
    () => signals.next(max(time_left, 0s)),
  )

  if signal is not none { @close() }
}

fn Daemon.close(edit self) {
  @is_closing = true
  @callers.close()
  for edit station in @stations { station.desk.close() }
}

// Every event is taken before any step. So output that has already arrived is never taken
// for the answer to a later question.
fn Daemon.catch_up(edit self, now: MonotonicTime) {
  var status_callers = List<Caller>()
  while @callers.next() is some(event) {
    match take event {
      :asked(at, lookup) => @stations[at].desk.add(lookup)
      :hung_up(at, caller) => @stations[at].desk.hang_up(caller)
      :wants_status(caller) => status_callers.push(caller)
    }
  }

  while @helpers.next() is some(event) {
    match event {
      :output(at, bytes) => @read_output(at, bytes, now)
      :exited(at, result) => {
        @stations[at].note_exit(result, now)
        @next_memory_check = now
      }
      :error(_, _) | :writable(_) => {}
    }
  }

  for at in 0..@stations.size { @take_steps(at, now) }
  if not @helpers.is_empty() and now >= @next_memory_check { @check_memory(now) }
  for caller in status_callers {
    reply = @report_status(now)
    @callers.reply(caller, reply)
  }
}

fn Daemon.report_status(edit self, now: MonotonicTime) -> Reply {
  reading = @measure() catch e { return :error("can't read memory use: {e}") }
  :answer(status.report(@stations, reading, @memory_limits, now).into_bytes())
}

fn Daemon.read_output(edit self, at: Int, bytes: [u8], now: MonotonicTime) {
  edit station = @stations[at]
  match station.desk.phase {
    :answering(_, _) => match take station.reader.feed(bytes) {
      :unfinished => {}
      :finished(answer) => if station.desk.answered(now) is some(caller) {
        @callers.reply(caller, :answer(answer))
      }
      :overran => station.desk.misbehaved(:out_of_step, now)
      :too_long => station.desk.misbehaved(:too_long, now)
    }
    :idle(_) => station.desk.misbehaved(:out_of_step, now)
    :dismissed(_) | :leaving(_) => {}
    :asleep => panic("a helper's exit is its last event")
  }
}

fn Daemon.take_steps(edit self, at: Int, now: MonotonicTime) {
  edit station = @stations[at]
  while station.desk.next_step(now) is some(step) {
    match step {
      :start => {
        @next_memory_check = now
        if not @helpers.add(at, helper.start(station.dictionary)) {
          panic("a desk starts a copy only after the last has exited")
        }

        station.note_start(if @helpers.child(at) is some(child) { Exec.pid(child) } else { 0 }, now)
      }
      // If the helper has closed its input, the desk learns of it by its exit or the time limit.
      :ask(lookup) => { _ = @helpers.send(at, concat([lookup.question, "\n"])) }
      :stop(reason) => {
        station.log("stopping, because {messages.reason(reason)}")
        helper.stop(edit @helpers, at, station.dictionary.grace.duration)
      }
      :refuse(caller, why) => {
        @callers.reply(caller, :error("{station.dictionary.name}: {messages.refusal(why)}"))
      }
    }
  }
}

fn Daemon.check_memory(edit self, now: MonotonicTime) {
  // A helper gives way only if memory is short, it has no work, and none has been idle for longer.
  claim before Desk.give_way(chosen) {
    last Daemon.measure returned reading
      and pressure.is_short(reading, old @memory_limits)
      and chosen.waiting.is_empty()
      and chosen.phase is :idle(since)
      and every station in old @stations {
        if station.desk.waiting.is_empty() and station.desk.phase is :idle(other) { since <= other }
      }
  }

  // One does give way, unless another is still leaving or none has been idle for a second.
  claim Desk.give_way.calls.size <= 1
  claim Daemon.measure called
  claim after Daemon.measure returned reading {
    Desk.give_way called
      or not pressure.is_short(reading, old @memory_limits)
      or (any station in old @stations { station.desk.phase is :leaving(_) })
      or every station in old @stations {
        if station.desk.idle_since() is some(since) { now - since < 1s }
      }
  }

  @next_memory_check = now + memory_check_interval

  // The lookups matter more than the measurement, which the next check tries again.
  reading = @measure() catch e {
    Log.line("can't read memory use: {e}")
    return
  }

  // They go one at a time, since the memory of the one that's leaving may be enough.
  if @stations.any(station => station.desk.phase is :leaving(_)) { return }
  if not pressure.is_short(reading, @memory_limits) { return }
  at = pressure.choose(@stations.map(station => station.desk.idle_since()), now) else return
  @stations[at].desk.give_way()
  @take_steps(at, now)
}

fn Daemon.measure(edit self) -> pressure.Reading {
  processes = proc.processes()
  var reading = pressure.Reading { available: proc.available_bytes() }
  for at in 0..@stations.size {
    edit station = @stations[at]
    station.used_bytes = if @helpers.child(at) is some(child) {
      processes.family_bytes(Exec.pid(child))
    } else {
      0
    }

    reading.used += station.used_bytes
    if station.desk.phase is not :idle(_) | :answering(_, _) { continue }
    if station.desk.has_answered { station.loaded_bytes = station.used_bytes }
    reading.expected += max(station.loaded_bytes - station.used_bytes, 0)
  }

  reading
}
