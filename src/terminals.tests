// Helpers that are given a terminal in place of pipes.
import exec { Script }
import net
import sockets
import server/scenarios { wait }
import ./rig { log_of, look_up, refusal, result_of, scripted, start_lookup, with_daemon }

// The simulated machine has no terminals, so this gives the daemon a socket in place of the next,
// and returns the helper's end. test/terminal.py has real ones.
fn next_terminal() -> net.Conn {
  :ok(daemons_end, helpers_end) = Sockets.pair() else panic("there's room for two sockets")
  :ok(unused, _) = Sockets.pair() else panic("there's room for two more")
  Exec.open_terminal.answer_next(:ok(daemons_end, unused))
  Exec.set_modes.answer_next(:done)
  helpers_end
}

fn answer_on(terminal: net.Conn, question: Str, output: Str) {
  var asked = List<u8>()
  expect Net.read(terminal, edit asked, 4096) is :ok(_) and asked == "{question}\n".bytes
  expect Net.write(terminal, output) is :sent
}

const on_terminal = `"terminal": true`

test "a helper can be given a terminal" with scenarios {
  with_daemon([scripted(on_terminal)], _ => {
    Exec.register("scripted", Script { steps: [:sleep(1h)] })
    terminal = next_terminal()
    for word in ["eins", "zwei"] {
      client = start_lookup("de {word}")
      answer_on(terminal, word, "{word}!\n\n")
      expect result_of(client).stdout == "{word}!\n"
    }

    expect Exec.calls.size == 1 and Exec.start_settings[0].output is :conn(_)
  })
}

test "a terminal is read for a moment after its helper exits, and is then closed" with scenarios {
  with_daemon([scripted(on_terminal)], daemon => {
    Exec.register("scripted", Script { steps: [:sleep(1s)] })
    terminal = next_terminal()
    client = start_lookup("de a")
    wait(1.1s)
    answer_on(terminal, "a", "last words\n\n")
    wait(200ms)
    expect result_of(client).stdout == "last words\n"
    expect log_of(daemon) == ["de: starting", "de: gone, because it exited by itself"]
    expect Net.write(terminal, "too late\n\n") is not :sent
  })
}

test "a helper that can't be given a terminal is a clear error" with scenarios {
  with_daemon([scripted(on_terminal)], _ => {
    for _ in 0..2 { Exec.open_terminal.answer_next(:failed(:too_many)) }
    expect look_up("de a") == refusal("de: the helper couldn't start (too many files are open)")
  })
}
