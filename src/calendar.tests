test "a day is 23 or 25 hours long when the clocks change" {
  berlin = zone.parse_posix("CET-1CEST,M3.5.0,M10.5.0/3") else panic("not a zone")
  (text, length) = each(("2027-03-28", 23h), ("2027-03-29", 24h), ("2027-10-31", 25h))
  day = day_of(Date.parse(text) else panic("not a date"), berlin)
  expect day.end - day.start == length.ms()
}
