// The rules all together, on generated days.
import server/scenarios { wait }
import ./diary { Day, Diary, longest_day }
import ./rig {
  Language, dictionary, log_of, refusal, result_of, set_available_megabytes, with_daemon,
}

// What becomes of the machine's memory just before a happening.
type Supply = unchanged | short | plentiful

// Expects that the log has one copy's whole life after another, with no two at once.
fn expect_one_copy_at_a_time(log: [Text], name: Str) {
  var is_running = false
  for line in log {
    if line == "{name}: starting" or line == "{name}: starting without room" {
      expect not is_running
      is_running = true
    } else if line.starts_with("{name}: gone") or line.starts_with("{name}: killed") {
      expect is_running
      is_running = false
    }
  }

  expect not is_running
}

test "the rules hold together, through crashes, hang-ups, shortages and a shutdown" (
  day: Day<Language>,
  supplies: [Supply; longest_day],
  ends_early: Bool,
) with scenarios {
  habits = "--load-time 200ms --answer-time 100ms --crash-on poison"
  dictionaries = [
    dictionary("de", "{habits} --exit-time 1s", `"idle_limit": "5s", "rest": "3s"`),
    dictionary("fr", "{habits} --exit-time 1h", `"idle_limit": "1s", "grace": "2s"`),
  ]

  with_daemon(dictionaries, daemon => {
    var diary = Diary {}
    for at, happening in day {
      match supplies[at] {
        :unchanged => {}
        :short => set_available_megabytes(0)
        :plentiful => set_available_megabytes(8000)
      }

      diary.act_out(happening, language => language.name)
    }

    wait(if ends_early { 250ms } else { 1m })
    daemon.signal(:term)
    for call in diary.calls {
      result = result_of(call.client)
      expect diary.explains(call, result)
        or (ends_early and result == refusal("{call.name}: the daemon is shutting down"))
    }

    expect daemon.wait_for_exit(5s) == 0
    for name in ["de", "fr"] { expect_one_copy_at_a_time(log_of(daemon), name) }
    expect not daemon.stderr().contains("secret") and not daemon.stderr().contains("poison")
  })
}
