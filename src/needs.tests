// What a dictionary needs, and what its helper counts for.
import server/scenarios { run_command, wait }
import ./rig { dictionary, look_up, resize_helper, set_megabytes, start_lookup, with_config }

// Runs the scene with the one dictionary de, which takes 9.5s to load and 4s to exit.
fn with_budget_of_200m(more: Str, scene: fn()) {
  de = dictionary("de", "--load-time 9500ms --exit-time 4s --crash-on gift", more)
  with_config(`"memory_budget": "200M"`, [de], _ => scene())
}

fn is_short() -> Bool { run_command("status").stdout.ends_with("Memory is short.\n") }

// Starts a copy that uses next to nothing, and returns whether it counts for over the budget.
fn is_next_copy_too_big() -> Bool {
  expect not is_short()
  set_megabytes("de", 1)
  _ = start_lookup("de next")
  wait(2s)
  is_short()
}

test "until its first answer, a helper counts at its size if that's more than it uses"
    with scenarios {
  (size, used) = (each(0, 200, 201), each(1, 200, 201))
  with_budget_of_200m("\"size\": \"{size}M\"", () => {
    set_megabytes("de", used)
    _ = start_lookup("de a")
    wait(9s)
    expect is_short() == (size > 200 or used > 200)
    wait(1s)
    expect is_short() == (used > 200)
  })
}

test "a dictionary needs what it last reached, even if that copy was retired at once"
    with scenarios {
  with_budget_of_200m(`"size": "100M", "idle_limit": "10ms"`, () => {
    (at_first, at_last) = (each(1, 201), each(1, 201))
    set_megabytes("de", at_first)
    _ = start_lookup("de a")
    wait(9.25s)
    resize_helper("de", at_last)
    wait(1m)
    expect is_next_copy_too_big() == (at_last > 200)
  })
}

test "a dictionary needs what it reached, even if it crashed before it answered" with scenarios {
  with_budget_of_200m("", () => {
    set_megabytes("de", 201)
    expect look_up("de gift").exit_code == 1
    expect is_next_copy_too_big()
  })
}

test "a helper that's stopping counts until it's gone, and its need outlasts it" with scenarios {
  with_budget_of_200m("", () => {
    set_megabytes("de", 201)
    _ = look_up("de a")
    wait(3s)
    resize_helper("de", each(0, 1))
    expect is_short()
    wait(4s)
    expect is_next_copy_too_big()
  })
}

test "a helper that's measured just as it dies doesn't lose its need" with scenarios {
  with_budget_of_200m("", () => {
    set_megabytes("de", 201)
    _ = look_up("de a")
    resize_helper("de", 0)
    expect not is_short()
    set_megabytes("de", 1)
    _ = start_lookup("de gift")
    wait(2s)
    expect is_short()
  })
}
