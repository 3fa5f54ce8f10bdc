import system { FakeDisk }
import unix { FakeProcess }

with Fs, Disk, FileInfo, FileControl = FakeDisk.new(), Process = FakeProcess {}

const not_private = `"run" has to be yours, and closed to everyone else (mode 700)`

// Returns why the folder can't be used.
fn problem() -> Text? {
  _lock = occupy("run") catch e { return "{e}" }
  none
}

test "a folder that gives anyone else any right is refused" {
  expect problem() is none
  file_details.chmod("run", 0o700 | (1 << each(0..6)))
  expect problem() == not_private
}

test "another user's folder is refused" {
  expect problem() is none
  Process.own_user = 1000
  expect problem() == not_private
}

test "the folder has one daemon at a time" {
  {
    _lock = occupy("run")
    expect problem() == "another daemon is using run"
  }

  expect problem() is none
}
