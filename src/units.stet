// Amounts of memory and time, as people write them.
import settings
import time

// Written as 512M or 1.5G, in powers of 1,024.
pub data Memory { bytes: Size }

pub Memory is Shown, FromText {
  misfit = "must be a size such as 512M or 2G"

  fn text(self) -> Text { "{@bytes}" }

  fn read(text: Str) -> Memory? {
    Memory { bytes: try Size.of(try settings.SizeBase.binary.parse_size(text)) }
  }
}

pub fn rounded_size(bytes: Int) -> Text {
  megabytes = F64(bytes) / F64(1 << 20)
  if megabytes < 1023.5 {
    "{megabytes.to_fixed(0)}M"
  } else {
    "{(megabytes / 1024.0).to_fixed(1)}G"
  }
}

// Written as 500ms, 90s or 1h30m.
pub data Span { duration: Duration } where duration > 0s

pub Span is Shown, FromText {
  misfit = "must be a time above zero, such as 90s or 10m"

  fn text(self) -> Text { time.format_duration(@duration) }

  fn read(text: Str) -> Span? {
    duration = try time.parse_duration(text)
    if duration > 0s { Span { duration } } else { none }
  }
}

expect Span.read("1m30s") == Span { duration: 90s }
expect Span.read("0s") is none and Span.read("-1s") is none and Span.read("5") is none
expect rounded_size(512 << 20) == "512M" and rounded_size((1 << 30) - 1) == "1.0G"
expect Memory.read("1.5G") == Memory { bytes: 3 << 29 }
expect Memory.read("-1M") is none and Memory.read("lots") is none
