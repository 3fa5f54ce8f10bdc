// The event loop. It tells each desk what has happened, and carries out the steps that they ask
// for.
import children
import exec
import sockets
import system
import tasks
import ./answers
import ./callers { Callers }
import ./config { Config, Dictionary }
import ./desk { Desk }
import ./folder
import ./helper
import ./messages

type Station { dictionary: Dictionary, desk: Desk, reader: answers.Reader }

type Daemon {
  stations: List<Station>,
  callers: Callers,
  helpers: children.Children<Int>,  // Each has its station's position as its key.
  is_closing: Bool = false,
}

// Serves until a signal arrives, and every helper has then gone.
pub fn serve(settings: Config, sockets_folder: Path) {
  _lock = folder.occupy(sockets_folder)
  sockets.receive_signals([:int, :term, :hup], signals => {
    var daemon = Daemon {
      stations: settings.dictionaries.map(Station.new),
      callers: Callers.listen(sockets_folder, settings.dictionaries.map(each => each.name)),
      helpers: children.Children<Int>.new(system.no_limit),
    }

    Log.line("ready, with sockets in {sockets_folder.display()}")
    while not daemon.is_finished() and not tasks.is_canceled() {
      daemon.wait(signals)
      daemon.catch_up(Clock.monotonic())
    }
  })
}

fn Station.new(dictionary: Dictionary) -> Station {
  Station { dictionary, desk: Desk.new(dictionary.policy()), reader: dictionary.new_reader() }
}

fn Station.log(self, message: Str) {
  Log.line("{system.unquoted_line("{@dictionary.name}: {message}")}")
}

fn Daemon.is_finished(self) -> Bool { @is_closing and @helpers.is_empty() and @callers.is_empty() }

fn Daemon.wait(edit self, signals: sockets.SignalQueue) {
  deadline = @stations.filter_map(station => station.desk.deadline()).min()
  time_left = if deadline is some(time) { time - Clock.monotonic() } else { forever }
  (_, signal) = tasks.race(
    () => tasks.cancel_when_with(edit @helpers, () => @callers.wait(), (edit all) => all.wait()),
    () => signals.next(max(time_left, 0s)),
  )

  if signal is not none { @close() }
}

fn Daemon.close(edit self) {
  @is_closing = true
  @callers.close()
  for edit station in @stations { station.desk.close() }
}

// Every event is taken before any step. So output that a helper has already written is never read
// as the answer to a later question.
fn Daemon.catch_up(edit self, now: MonotonicTime) {
  while @callers.next() is some(event) {
    match take event {
      :asked(at, lookup) => @stations[at].desk.add(lookup)
      :hung_up(at, caller) => @stations[at].desk.hang_up(caller)
    }
  }

  while @helpers.next() is some(event) {
    match event {
      :output(at, bytes) => @read_output(at, bytes, now)
      :exited(at, result) => @stations[at].note_exit(result, now)
      :error(_, _) | :writable(_) => {}
    }
  }

  for at in 0..@stations.size { @take_steps(at, now) }
}

fn Daemon.read_output(edit self, at: Int, bytes: [u8], now: MonotonicTime) {
  edit station = @stations[at]
  match station.desk.phase {
    :answering(_, _) => match take station.reader.feed(bytes) {
      :unfinished => {}
      :finished(answer) => if station.desk.answered(now) is some(caller) {
        @callers.reply(caller, :answer(answer))
      }
      :overran => station.desk.misbehaved(:out_of_step, now)
      :too_long => station.desk.misbehaved(:too_long, now)
    }
    :idle(_) => station.desk.misbehaved(:out_of_step, now)
    :dismissed(_) | :leaving(_) => {}
    :asleep => panic("a helper's exit is its last event")
  }
}

fn Station.note_exit(edit self, result: exec.RunResult, now: MonotonicTime) {
  // Half an answer from this copy mustn't become the start of the next one's.
  @reader = @dictionary.new_reader()
  reason = @desk.exited(helper.ending(result), now)
  was_forced = result.stop_result is some(:killed(9))
  @log("{if was_forced { "killed" } else { "gone" }}, because {messages.reason(reason)}")
  if @desk.rest(now) is some(rest) { @log(messages.refusal(rest)) }
}

fn Daemon.take_steps(edit self, at: Int, now: MonotonicTime) {
  edit station = @stations[at]
  while station.desk.next_step(now) is some(step) {
    match step {
      :start => {
        station.log("starting")
        stop = exec.StopOptions { signal: :term, grace: station.dictionary.grace.duration }
        if not @helpers.add(at, helper.start(station.dictionary), forever, stop) {
          panic("a desk starts a copy only after the last has exited")
        }
      }
      // If the helper has closed its input, the desk learns of it by its exit or the time limit.
      :ask(lookup) => { _ = @helpers.send(at, concat([lookup.question, "\n"])) }
      :stop(reason) => {
        station.log("stopping, because {messages.reason(reason)}")
        @helpers.stop(at)
      }
      :refuse(caller, why) => {
        @callers.reply(caller, :error("{station.dictionary.name}: {messages.refusal(why)}"))
      }
    }
  }
}
