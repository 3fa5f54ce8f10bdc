import system { FakeDisk }
import unix { FakeProcess }

const own_pid = 4242

fn machine() -> FakeDisk {
  var disk = FakeDisk.new()
  disk.files["/proc/meminfo"] = copy "MemFree:  1 kB\nMemAvailable:    2048 kB\n".bytes
  processes = [
    (1, 0, 1000),
    (own_pid, 1, 1000),
    (10, own_pid, 1),  // A watcher,
    (11, 10, 2),       // its helper,
    (12, 11, 4),       // the helper's child,
    (13, 10, 8),       // and an orphan.
    (20, own_pid, 16),
    (21, 20, 32),
    (30, 31, 1000),
    (31, 30, 1000),
  ]

  for (pid, parent, kilobytes) in processes {
    status = "Name:\tVmRSS: 9\nPPid:\t{parent}\nVmRSS:\t  {kilobytes} kB\n"
    disk.files["/proc/{pid}/status"] = status.into_bytes()
  }

  disk.files["/proc/14/status"] = copy "Name:\tzombie\nPPid:\t11\n".bytes
  disk.files["/proc/15/gone"] = []
  disk
}

with Fs, Disk, FileInfo, FileControl = machine(), Process = FakeProcess { own_pid }

test "available memory is MemAvailable" { expect available_bytes() == 2 << 20 }

test "a helper's memory includes its children and orphans, and nobody else's" {
  all = processes()
  expect all.family_bytes(11) == 15 * 1024 and all.family_bytes(21) == 48 * 1024
  expect all.family_bytes(30) == 0 and all.family_bytes(99) == 0
}
