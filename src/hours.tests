import ./samples { date }

// 1 March is a Monday.
fn period(hours: Str, day_in_march: Int, clock: Str) -> Period {
  time_of_day = TimeOfDay.parse(clock) else panic("a test's time is misspelled")
  json.decode<Hours>(hours).period_at(LocalTime { date: date(3, day_in_march), time: time_of_day })
}

test "a window includes its start and not its end, on its own days" {
  hours = `{"opening":[{"days":["mon","wed"],"from":"09:00","until":"17:00"}]}`
  expect period(hours, each(1, 3, 8), each("09:00", "16:59:59.999")) == :opening
  expect period(hours, 1, "08:59:59.999") == :closed and period(hours, 1, "17:00") == :closed
  expect period(hours, 2, "12:00") == :closed
}

test "a window may run from Sunday night into Monday" {
  hours = `{"opening":[{"days":["sun"],"from":"20:00","until":"02:00"}]}`
  expect period(hours, 7, "20:00") == :opening and period(hours, 8, "01:59") == :opening
  expect period(hours, 7, "01:59") == :closed and period(hours, 8, "02:00") == :closed
  expect period(hours, 8, "20:00") == :closed
}

test "opening hours win where extended hours overlap them" {
  hours = `{"opening":[{"days":["mon"],"from":"09:00","until":"17:00"}],`
    + `"extended":[{"days":["mon"],"from":"00:00","until":"00:00"}]}`
  expect period(hours, 1, "12:00") == :opening
  expect period(hours, 1, each("00:00", "17:00", "23:59:59.999")) == :extended
  expect period(hours, 2, "00:00") == :closed
}
