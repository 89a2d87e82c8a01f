// Sizes as people write and read them.
import settings
import ./blocks { ByteCount }

// A size on the command line.
pub data WrittenSize { bytes: ByteCount }

pub WrittenSize is Shown {
  fn text(self) -> Text { "{@bytes}" }
}

pub WrittenSize is FromText {
  misfit = "must be a size below 8192 PiB, such as 4096, 128K, 1.5TiB or 500GB"

  // As in GNU's tools, G and GiB are powers of 1,024, and GB is a power of 1,000. So the number on
  // a disk's label doesn't gain 7%.
  fn read(text: Str) -> WrittenSize? {
    base: settings.SizeBase = if text.lower_ascii().ends_with("b") { :decimal } else { :binary }
    WrittenSize { bytes: try base.parse_size(text) }
  }
}

// A block size on the command line. Formatting tools write 131,072 bytes as "128 KB", so there's no
// telling what a decimal unit would mean.
pub data WrittenBlockSize { bytes: ByteCount }

pub WrittenBlockSize is Shown {
  fn text(self) -> Text { "{@bytes}" }
}

pub WrittenBlockSize is FromText {
  misfit =
    "must be a size below 8192 PiB, written like 128K or as a number of bytes, not in KB or MB"

  fn read(text: Str) -> WrittenBlockSize? {
    if decimal_units.any(unit => text.lower_ascii().ends_with(unit)) { return none }
    WrittenBlockSize { bytes: try settings.SizeBase.binary.parse_size(text) }
  }
}

const decimal_units: List<Text> = ["kb", "mb", "gb", "tb", "pb", "eb"]

pub type Style = rounded | exact

const units: List<Text> = ["KiB", "MiB", "GiB", "TiB", "PiB", "EiB"]

// Writes a size as "1.5 GiB", or as a bare number of bytes. printf.format_size stops at 64 bits.
pub fn Style.show(self, bytes: i128) -> Text {
  if self == :exact { return "{bytes}" }
  if bytes < 1024 { return "{bytes} B" }

  var unit = 0, scale: i128 = 1024
  loop {
    tenths = (bytes * 10 + scale / 2) / scale
    if tenths < 10240 or unit == units.size - 1 {
      return "{tenths / 10}.{tenths % 10} {units[unit]}"
    }

    unit += 1
    scale *= 1024
  }
}
