import system { FakeDisk }
import unix { FakeProcess }

const own_pid = 4242

fn machine() -> FakeDisk {
  var disk = FakeDisk.new()
  disk.files["/proc/meminfo"] = copy "MemFree:  1 kB\nMemAvailable:    2048 kB\n".bytes
  processes = [
    (1, 0, 1000),
    (own_pid, 1, 1000),
    (10, own_pid, 1),  // A watcher,
    (11, 10, 2),       // its helper,
    (12, 11, 4),       // the helper's child,
    (13, 10, 8),       // and an orphan.
    (20, own_pid, 16),
    (21, 20, 32),
    (30, 31, 1000),
    (31, 30, 1000),
  ]

  for (pid, parent, kilobytes) in processes {
    status = "Name:\tVmRSS: 9\nPPid:\t{parent}\nVmRSS:\t  {kilobytes} kB\n"
    disk.files["/proc/{pid}/status"] = status.into_bytes()
  }

  disk.files["/proc/14/status"] = copy "Name:\tzombie\nPPid:\t11\n".bytes
  disk.files["/proc/15/gone"] = []
  disk
}

with Fs, Disk, FileInfo, FileControl = machine(), Process = FakeProcess { own_pid }

test "available memory is MemAvailable" { expect available_bytes() == 2 << 20 }

test "a helper's memory includes its children and orphans, and nobody else's" {
  all = processes()
  expect all.family_bytes(11) == 15 * 1024 and all.family_bytes(21) == 48 * 1024
  expect all.family_bytes(30) == 0 and all.family_bytes(99) == 0
}

type Thread = running | ended | gone_since_listing
type Threads = List<Thread> where 1 <= it.size <= 5

// Shows a process as Linux does. The first thread is its main one, which is listed until all end.
fn show_process(pid: Int, parent: Int, kilobytes: Int, threads: [Thread]) {
  for at, thread in threads {
    folder: Path = "/proc/{pid}/task/{pid + at}"
    io.make_folders(folder)
    if at > 0 and thread is :gone_since_listing { continue }
    state: Text = if thread is :running {
      "S (sleeping)\nVmRSS: {kilobytes} kB"
    } else {
      "Z (zombie)"
    }

    status = "PPid: {parent}\nState: {state}\nThreads: {threads.size}\n"
    io.save("{folder}/status", status)
    if at == 0 { io.save("/proc/{pid}/status", status) }
  }
}

test "a process's memory counts in full, and once, while any of its threads runs" (
  helper: Threads,
  child: Threads,
) {
  show_process(100, own_pid, 1, [:running])
  show_process(110, 100, 300, helper)
  show_process(120, 110, 50, child)
  all = processes()
  kilobytes =
    [(300, helper), (50, child)].sum(each => if each.1.has(:running) { each.0 } else { 0 })
  expect all.family_bytes(110) == (1 + kilobytes) * 1024
  expect all.is_running(110) == helper.has(:running)

  Process.is_alive.answer_next(true)  // So is a zombie.
  expect has_exited(110) == (helper.size == 1 and helper[0] is not :running)
}
