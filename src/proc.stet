// Reads memory use from /proc, and whether a process has exited.
import error
import io
import unix

data Entry { parent: Int, resident_bytes: Int }

// Every process that could be seen, by its id.
pub type Processes { entries: Map<Int, Entry>, own_pid: Int }

// How much the kernel reckons that programs could take without swapping.
pub fn available_bytes() -> Int {
  bytes_in(io.read("/proc/meminfo"), "MemAvailable:")
    else fail error.other("/proc/meminfo has no MemAvailable")
}

pub fn processes() -> Processes {
  var entries = Map<Int, Entry>()
  for name in io.list_names("/proc") {
    pid = name.parse_digits(10) else continue
    status = io.read("/proc/{pid}/status") catch e {
      if is_out_of_sight(e) { continue }
      fail e
    }

    parent = number_in(status, "PPid:") else fail error.other("/proc/{pid}/status has no PPid")
    entries[pid] = Entry { parent, resident_bytes: resident_bytes(pid, status) }
  }

  Processes { entries, own_pid: Process.pid() }
}

// A process or a thread may be hidden from us, or exit before or during a read (ESRCH, which is
// :other).
fn is_out_of_sight(e: io.Error) -> Bool { e.reason is :denied | :missing | :other }

// `status` describes the main thread, and leaves out memory once that has ended. Any other thread
// then shows the whole process's. Zombies and the kernel's threads have none.
fn resident_bytes(pid: Int, status: [u8]) -> Int {
  if bytes_in(status, "VmRSS:") is some(bytes) { return bytes }
  if number_in(status, "Threads:") is not some(2..) { return 0 }
  threads = io.list_names("/proc/{pid}/task") catch e {
    if is_out_of_sight(e) { return 0 }
    fail e
  }

  for thread in threads {
    its_status = io.read("/proc/{pid}/task/{thread}/status") catch e {
      if is_out_of_sight(e) { continue }
      fail e
    }

    if bytes_in(its_status, "VmRSS:") is some(bytes) { return bytes }
  }

  0
}

// A process that has exited is a zombie until it's reaped. But so is one whose main thread alone
// has ended, and that's still running.
pub fn has_exited(pid: Int) -> Bool {
  require pid > 0

  // A file that can't be read says nothing either way, as the process may be hidden from us.
  status = io.read("/proc/{pid}/status") catch _ { [] }
  is_zombie = word_in(status, "State:") == "Z".bytes and number_in(status, "Threads:") == 1
  is_zombie or not Process.is_alive(pid)
}

// A process that's exiting is still listed, but with no memory.
pub fn Processes.is_running(self, pid: Int) -> Bool {
  @entries.get(pid) is some(entry) and entry.resident_bytes > 0
}

// The memory of a helper and all that it started. Each helper runs below a watcher process of its
// own, which adopts its orphans, so this counts everything below the same child of ours.
pub fn Processes.family_bytes(self, helper: Int) -> Int {
  head = @family_head(helper) else return 0
  var total = 0
  for pid, entry in @entries {
    if @family_head(pid) == head { total += entry.resident_bytes }
  }

  total
}

// Returns the child of this process that `pid` is, or descends from.
fn Processes.family_head(self, pid: Int) -> Int? {
  var ancestor = pid

  // An id that's reused during the scan could make a cycle.
  for _ in 0..@entries.size {
    parent = (try @entries.get(ancestor)).parent
    if parent == @own_pid { return ancestor }
    ancestor = parent
  }

  none
}

// Finds a line such as "PPid:  12".
fn word_in(file: [u8], label: Str) -> [u8]? {
  line = try file.split('\n').first_where(each => each.starts_with(label))
  line[label.size..].words().first()
}

fn number_in(file: [u8], label: Str) -> Int? { (try word_in(file, label)).parse_digits(10) }

// Finds a line such as "VmRSS:  12 kB".
fn bytes_in(file: [u8], label: Str) -> Int? { (try number_in(file, label)).checked_mul(1024) }
