const sample = Entry { startup: 3, number: 17, elapsed: 60_250, event: :duty(:driving) }

test "a line is a checksum and then JSON" {
  expect sample.line()
    == `3560e2a6 {"startup":3,"number":17,"elapsed":60250,"event":{"duty":"driving"}}`
}

test "every entry is one line, and reads back" (entry: Entry) {
  expect not entry.line().has('\n')
  expect parse(entry.line()) == entry
}

test "a line that's cut short is refused" {
  line = sample.line()
  for size in 0..line.size { expect parse(line.bytes[..size]) is none }
}

test "a line with any byte changed is refused" {
  line = sample.line()
  for at in 0..line.size {
    for flipped in 1..256 {
      var damaged = copy line.bytes
      damaged[at] ^= u8(flipped)
      expect parse(damaged) is none
    }
  }
}
