// The report that says what's awake, and why.
import unicode
import ./messages { span }
import ./pressure
import ./station { Station }
import ./units { rounded_size }

const shown_word_bytes = 40

pub fn report(
  stations: [Station],
  queue: [Int],
  reading: pressure.Reading,
  limits: pressure.Limits,
  now: MonotonicTime,
) -> Text {
  var rows: List<List<Text>> = [["DICTIONARY", "STATE", "PID", "MEMORY", "WAITING", "WHY"]]
  for at, station in stations {
    (state, why) = explain_wait(stations, queue, at) else explain(station, now)
    rows.push(row(station, state, why))
  }

  "{unicode.format_table(rows, [:left, :left, :right, :right, :right])}\n{memory(reading, limits)}"
}

fn row(station: Station, state: Str, why: Str) -> List<Text> {
  (pid, size): (Text, Text) = match station.latest {
    // A copy that never ran shows as PID 0, for the moment until it's noted as gone.
    :started(start) => ("{start.pid else 0}", rounded_size(station.used_bytes))
    :nothing | :gone(_, _) => ("-", "-")
  }

  [station.dictionary.name, state, pid, size, "{station.desk.waiting.size}", why]
}

// Returns none unless this dictionary is queued.
fn explain_wait(stations: [Station], queue: [Int], at: Int) -> (Text, Text)? {
  place = try queue.find(at)
  why: Text = match queue.get(place - 1) {
    some(ahead) => "behind {stations[ahead].dictionary.name}"
    none => "waiting for room"
  }

  ("queued", "needs {rounded_size(stations[at].need())}; {why}")
}

fn explain(station: Station, now: MonotonicTime) -> (Text, Text) {
  desk = station.desk
  story = latest_news(station, now)
  match desk.phase {
    :asleep => match desk.rest(now) {
      some(:resting(_, left)) =>
        ("resting", "{story}; keeps crashing, so rests for another {span(left)}")
      else => ("asleep", story)
    }
    :idle(since) => {
      left = since + desk.policy.idle_limit - now
      ("idle", "{story}; last used {ago(since, now)}, and retires in {span(left)}")
    }
    :answering(_, _) => (if desk.has_answered { "answering" } else { "starting" }, story)
    :exiting(_) => ("stopping", messages.reason(:finished))
    :dismissed(reason) | :leaving(reason) => ("stopping", messages.reason(reason))
  }
}

fn latest_news(station: Station, now: MonotonicTime) -> Text {
  match station.latest {
    :nothing => "not needed yet"
    :started(start) => {
      question = start.question else return "woken {ago(start.time, now)} by request"
      word = question.utf8_lossy()
      more = if word.size > shown_word_bytes { "..." } else { "" }
      "woken {ago(start.time, now)} for \"{word.first_bytes(shown_word_bytes)}{more}\""
    }
    :gone(time, reason) => "went {ago(time, now)}, because {messages.reason(reason)}"
  }
}

fn ago(time: MonotonicTime, now: MonotonicTime) -> Text {
  "{span((now - time).round_down(1s))} ago"
}

fn memory(reading: pressure.Reading, limits: pressure.Limits) -> Text {
  var text = "Helpers use {rounded_size(reading.used)}"
  if limits.budget is some(budget) { text.add(" of a budget of {rounded_size(budget)}") }
  text.add(". The machine has {rounded_size(reading.available)} available, ")
  text.add("and should keep {rounded_size(limits.keep_free)} free.\n")
  if pressure.is_short(reading, limits) { text.add("Memory is short.\n") }
  text
}
