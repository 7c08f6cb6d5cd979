// When tenants may come in.
import json { Json }
import time { TimeOfDay }
import zone { LocalTime }

pub type Weekday = mon | tue | wed | thu | fri | sat | sun
pub type Weekdays = List<Weekday> where 1 <= it.size <= 7, "must have 1 to 7 days"

// A window begins at `from` on each of its days, and ends just before the next `until`. So it may
// run past midnight, and it lasts a whole day if the two are equal.
pub data Window is Json { days: Weekdays, from: TimeOfDay, until: TimeOfDay }

pub type OpeningWindows = List<Window> where not it.is_empty(), "must have at least one window"

// Extended hours are for tenants who aren't under curfew.
pub data Hours is Json { opening: OpeningWindows, extended: List<Window> = [] }

pub const default_hours = Hours {
  opening: [
    Window {
      days: Weekday.all,
      from: TimeOfDay { hour: 6, minute: 0, second: 0, ms: 0 },
      until: TimeOfDay { hour: 22, minute: 0, second: 0, ms: 0 },
    },
  ],
}

pub type Period = opening | extended | closed

spec fn ms_into_day(clock: TimeOfDay) -> Int {
  ((clock.hour * 60 + clock.minute) * 60 + clock.second) * 1_000 + clock.ms
}

// The window began `days_ago` days before `now`'s date, and hasn't yet lasted its length.
spec fn Window.is_running(self, days_ago: Int, now: LocalTime) -> Bool {
  day = 86_400_000
  gap = ms_into_day(@until) - ms_into_day(@from)
  length = if gap > 0 { gap } else { gap + day }
  0 <= days_ago * day + ms_into_day(now.time) - ms_into_day(@from) < length
    and any began in @days { (Int(began) + days_ago) % 7 + 1 == now.date.weekday() }
}

spec fn is_within(windows: [Window], now: LocalTime) -> Bool {
  any window in windows { window.is_running(0, now) or window.is_running(1, now) }
}

pub spec fn Hours.is_opening(self, now: LocalTime) -> Bool { is_within(@opening, now) }
pub spec fn Hours.is_extended(self, now: LocalTime) -> Bool { is_within(@extended, now) }

fn Window.covers(self, now: LocalTime) -> Bool {
  claim result == (@is_running(0, now) or @is_running(1, now))

  weekday = now.date.weekday() - 1
  has_begun_today = @days.has(Weekday.all[weekday]) and @from <= now.time
  if @from < @until { return has_begun_today and now.time < @until }
  has_begun_today or (@days.has(Weekday.all[(weekday + 6) % 7]) and now.time < @until)
}

pub fn Hours.period_at(self, now: LocalTime) -> Period {
  claim (result is :opening) == @is_opening(now)
  claim (result is :closed) == not (@is_opening(now) or @is_extended(now))

  if @opening.any(window => window.covers(now)) { return :opening }
  if @extended.any(window => window.covers(now)) { :extended } else { :closed }
}
