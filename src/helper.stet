// Starts and stops the commands that the user configured, talks to them, and says how they ended.
import children { Children }
import conns { Conns }
import exec
import system
import tasks
import ./config { Dictionary }
import ./crashes { Fault }
import ./proc

// A terminal ends just after its helper, unless a process that got away still has it open.
const last_output_time = 200ms

const not_a_program = "it isn't a program"

// A copy is gone once all of its processes have ended, and that's its last event.
pub type Event = output(key: Int, List<u8>) | gone(key: Int, last_output: List<u8>?, exec.RunResult)

// The copies that are running. Each has its dictionary's position in the config as its key.
pub type Helpers {
  processes: Children<Int>,
  terminals: Conns<Int>,               // The daemon's end of each.
  unread: Map<Int, List<u8>> = Map(),  // What has come from them, until `next` returns it.
}

pub fn Helpers.new() -> Helpers {
  limits = conns.Limits {
    max_unsent_bytes: system.no_limit,
    max_connections: system.no_limit,
    idle_timeout: forever,
    write_timeout: forever,
  }

  Helpers { processes: Children<Int>.new(system.no_limit), terminals: Conns<Int>.new(limits) }
}

pub fn Helpers.is_empty(self) -> Bool { @processes.is_empty() }

// The ID of the copy's first process. It's none if that never started, or the copy is gone.
pub fn Helpers.pid(self, key: Int) -> Int? {
  pid = Exec.pid(try @processes.child(key))
  if pid == 0 { none } else { pid }  // `Exec` says 0 for a child that's gone.
}

// `next` has no event for this, and only reports the copy once it's gone.
pub fn Helpers.has_first_process_exited(self, key: Int) -> Bool {
  pid = @pid(key) else return true
  proc.has_exited(pid)
}

// If the copy can't be started, this returns why, and `next` reports it as gone too.
pub fn Helpers.start(edit self, key: Int, dictionary: Dictionary) -> Fault? {
  claim run.calls.size <= 1
  claim before run(started, _) { started == dictionary }
  claim before Children<Int>.add(_, added, _, time_limit, _) {
    added == key and time_limit == forever
  }

  started = if dictionary.terminal {
    @run_on_terminal(key, dictionary)
  } else {
    run(dictionary, :pipe)
  }

  failure: Fault? = match started {
    :started(_) => none
    :not_runnable => :cannot_start(not_a_program)
    :failed(cause) => :cannot_start("{cause}")
  }

  if not @processes.add(key, started) { panic("a desk starts a copy only after the last is gone") }

  failure
}

// `Stdio.terminal` won't do, since it makes a controlling terminal. When a wrapper script exited,
// the kernel would then end the dictionary behind it with SIGHUP, and no grace period.
fn Helpers.run_on_terminal(edit self, key: Int, dictionary: Dictionary) -> exec.StartResult {
  (ours, theirs) = match Exec.open_terminal(0, 0) {
    :ok(master, other) => (master, other)
    :failed(cause) => return :failed(cause)
  }

  if Exec.set_modes(ours, raw_modes()) is :failed(cause) { return :failed(cause) }
  if not @terminals.add(key, ours) { panic("the last copy's terminal was closed when it went") }
  run(dictionary, :conn(theirs.id()))
}

fn run(dictionary: Dictionary, stream: exec.Stdio) -> exec.StartResult {
  claim before exec.start(_, options) {
    options.group is :tree(_) and options.ends_group == :after(dictionary.grace.duration)
  }

  options = exec.Start {
    input: stream,
    output: stream,
    error: :inherit,
    // A tree has only ended once all its processes have. Otherwise the program behind a wrapper
    // script could still be running when the next copy starts.
    group: :tree(0s),
    // If the wrapper dies by itself, what it leaves behind is still asked before it's killed.
    ends_group: :after(dictionary.grace.duration),
  }

  exec.start(exec.any_program(dictionary.command[0], dictionary.command[1..]), options)
}

// The terminal has to pass bytes through as a pipe does. Otherwise it would echo each question into
// its answer, cut long ones short, and turn a Ctrl-C in one into a signal.
fn raw_modes() -> exec.TerminalModes {
  var modes = exec.TerminalModes {}
  modes.set([:echo, :icanon, :isig, :iexten, :icrnl, :ixon, :opost], false)
  modes
}

// If the helper has closed its input, the desk learns of it by its exit or the time limit.
pub fn Helpers.send(edit self, key: Int, bytes: [u8]) {
  claim Children<Int>.send.calls.size + Conns<Int>.send.calls.size == 1
  claim before Children<Int>.send(_, to, sent) { to == key and sent == bytes }
  claim before Conns<Int>.send(_, to, sent) { to == key and sent == bytes }

  if @terminals.has(key) {
    _ = @terminals.send(key, bytes)
  } else {
    _ = @processes.send(key, bytes)
  }
}

// Waits until `next` may have an event. Canceling it loses nothing.
pub fn Helpers.wait(edit self) {
  tasks.cancel_when_with(edit @terminals, () => @processes.wait(), (edit all) => all.wait())
}

pub fn Helpers.next(edit self) -> Event? {
  claim if result is some(:gone(key, _, _)) {
    last Children<Int>.next returned some(:exited(reported, _)) and reported == key
  }

  @read_terminals()
  if @unread.keys().first() is some(key) { return :output(key, try @unread.swap_remove(key)) }
  while @processes.next() is some(event) {
    match take event {
      :output(key, bytes) => return :output(key, bytes)
      :exited(key, result) => return :gone(key, @close_terminal(key), result)
      :error(_, _) | :writable(_) => {}
    }
  }

  none
}

fn Helpers.read_terminals(edit self) {
  while @terminals.next() is some(news) {
    match take news {
      :data(key, bytes) => @unread.get_or_insert(key, []).append(bytes)
      :read_closed(key) => @terminals.abort(key)
      :accepted(_, _) | :writable(_) | :closed(_, _) => {}
    }
  }
}

// Returns what a copy that's gone left on its terminal, if it had one.
fn Helpers.close_terminal(edit self, key: Int) -> List<u8>? {
  tasks.limit_waits(
    last_output_time,
    () => while @terminals.has(key) and not tasks.is_canceled() {
      @terminals.wait()
      @read_terminals()
    },
  )

  @terminals.abort(key)
  @read_terminals()
  @unread.swap_remove(key)
}

// Sends SIGTERM now, and has whatever is left killed after the grace period. `Children.stop` won't
// do, since it skips the asking for a helper that hasn't read all of its question.
pub fn Helpers.stop(edit self, key: Int, grace: Duration) {
  // It's asked first, and isn't killed here. The time limit is set whether or not the asking
  // worked.
  claim before Exec.signal(_, kind, is_for_group) { kind is :term | :cont and is_for_group }
  claim before Children<Int>.set_time_limit(_, limited, time) {
    limited == key and time == grace and Exec.signal(kind: :term) called
  }

  claim if (old @processes).child(key) is not none { Children<Int>.set_time_limit called }

  child = @processes.child(key) else return

  // SIGCONT lets a suspended helper see the SIGTERM. If either fails, the kill still comes.
  _ = Exec.signal(child, :term, true)
  _ = Exec.signal(child, :cont, true)
  @processes.set_time_limit(key, grace)
}

pub fn was_forced(result: exec.RunResult) -> Bool { result.status is :timed_out }

pub fn ending(result: exec.RunResult) -> Fault {
  match result.status {
    :exited(code) => :exited(code)
    :killed(signal) => :killed(signal)
    :not_runnable => :cannot_start(not_a_program)
    :failed(cause) => :cannot_start("{cause}")
    :needs_terminal => :needs_terminal
    :timed_out => :killed(9)
    :canceled | :too_large => panic("nothing cancels a helper or limits its output")
  }
}
