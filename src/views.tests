import time { Date }
import ./calendar { DateRange }
import ./drift { Drift }
import ./entries { Entry }
import ./history { history_of }
import ./timeline { Timeline }

test "amounts are rounded outward" {
  expect amount_text(59_999, 60_001) == "0:00:59 to 0:01:01"
  expect amount_text(360_000_000, 360_000_000) == "100:00:00"
  expect amount_text(1999, none) == "0:00:01 or more"
}

test "any entries at all can be shown" (
  first: Entry,
  others: List<Entry>,
  drift: Drift,
  day: Date,
  rule: Rule,
) {
  placed = Timeline(history_of([first] + others), drift)
  (stretches, utc) = (placed.stretches, Zone.new_utc())
  expect timeline_table(stretches, utc).lines().size > stretches.size

  daily = DailyReport(stretches, DateRange { from: day, to: day }, utc)
  expect not daily_table(daily).lines()[1][10..].has('-')

  judged = ShiftReport(stretches, DateRange { from: day, to: none }, utc, rule.pause, [rule])
  expect shift_table(judged, utc).contains(unknown_note)
  expect ready_line(readiness.judge(placed, true, rule.pause), utc).lines().size == 1
}

test "a time after the year 9999 isn't shown as an earlier one" {
  expect time_text(1 << 50, Zone.new_utc()) == "outside the calendar"
}
