// Amounts of memory, as people write them.
import settings

// Written as 512M or 1.5G, in powers of 1,024.
pub data Memory { bytes: Size }

pub Memory is Shown, FromText {
  misfit = "must be a size such as 512M or 2G"

  fn text(self) -> Text { "{@bytes}" }

  fn read(text: Str) -> Memory? {
    Memory { bytes: try Size.of(try settings.SizeBase.binary.parse_size(text)) }
  }
}

expect Memory.read("1.5G") == Memory { bytes: 3 << 29 }
expect Memory.read("-1M") is none and Memory.read("lots") is none
