// The user's config file, which lists her dictionaries.
import cli
import json { Json }
import settings
import ./answers { Framing, Reader }
import ./desk { Policy }
import ./pressure
import ./units { Memory, Span }

const name_bytes = ascii_set_where(c => c is 'a'..='z' | 'A'..='Z' | '0'..='9' | '-' | '_')

// A name becomes part of a socket's path.
pub type Name = Text where is_name(it), "a name can only have letters, digits, - and _"

pub type Words = List<Text> where it.size > 0, "a command needs a program"

pub data Config {
  dictionaries: List<Dictionary>,
  keep_free: Memory = Memory { bytes: 512 << 20 },
  memory_budget: Memory? = none,
  room_wait: Span = Span { duration: 30s },
} where has_distinct_names(dictionaries), "two dictionaries have the same name"

pub data Dictionary {
  name: Name,
  command: Words,
  size: Memory = Memory { bytes: 0 },
  terminal: Bool = false,
  answers: Framing = :paragraph,
  greeting_lines: Size = 0,
  idle_limit: Span = Span { duration: 10m },
  answer_limit: Span = Span { duration: 2m },  // For a copy's first answer, this includes loading.
  grace: Span = Span { duration: 5s },         // The time from SIGTERM to SIGKILL.
  rest: Span = Span { duration: 30s },
}

pub Config is Json

pub fn Config.memory_limits(self) -> pressure.Limits {
  pressure.Limits { keep_free: @keep_free.bytes, budget: @memory_budget?.bytes }
}

pub fn Dictionary.policy(self) -> Policy {
  Policy {
    idle_limit: @idle_limit.duration,
    answer_limit: @answer_limit.duration,
    rest_time: @rest.duration,
  }
}

pub fn Dictionary.new_reader(self) -> Reader { Reader.new(@answers, @greeting_lines) }

fn is_name(text: Str) -> Bool {
  not text.is_empty() and text.bytes.all(c => name_bytes.has(c))
}

fn has_distinct_names(dictionaries: [Dictionary]) -> Bool {
  Set.of(dictionaries.map(dictionary => dictionary.name)).size == dictionaries.size
}

pub fn load(given: cli.File?) -> Config {
  file = given?.path()
    else settings.path("XDG_CONFIG_HOME/oncall/config.json")
    else settings.path("HOME/.config/oncall/config.json")
    else fail settings.invalid("HOME", "it isn't set, so name the config file with --config")
  settings.json_file<Config>(file)
}
