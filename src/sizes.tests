fn parsed(text: Str) -> Int? { WrittenSize.read(text)?.bytes }

test "a unit is binary unless it's written as on a disk's label" {
  expect parsed("4096") == 4096 and parsed("512B") == 512 and parsed("0") == 0
  expect parsed(each("4K", "4k", "4KiB")) == 4096
  expect parsed("1.5T") == 3 << 39
  expect parsed(each("500GB", "500gb")) == 500_000_000_000
}

test "what isn't a size is refused" {
  expect parsed(each("", "-1", "lots", "0.5", "4X", "9223372036854775808", "8192P")) is none
}

test "a size is shown in the largest unit that it fills" {
  expect Style.rounded.show(1023) == "1023 B"
  expect Style.rounded.show(1536) == "1.5 KiB"
  expect Style.rounded.show((1 << 20) - 1) == "1.0 MiB"
  expect Style.rounded.show(400 << 30) == "400.0 GiB"
  expect Style.rounded.show(i128(1) << 71) == "2048.0 EiB"
  expect Style.exact.show(i128(1) << 64) == "18446744073709551616"
}

test "the message for a bad size offers nothing that's refused" {
  (limit, some(examples)) = WrittenSize.misfit.cut_text(", such as ") else panic("no examples")
  for example in examples.replace(" or ", ", ").split_text(", ") {
    expect parsed(example) is not none
  }

  (number, some(unit)) = limit.trim_prefix("must be a size below ").cut(' ') else panic("no limit")
  count = number.to_int() else panic("no number")
  expect parsed("{count - 1}{unit}") is not none and parsed("{count}{unit}") is none
}
