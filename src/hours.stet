// When tenants may come in.
import json { Json }
import time { TimeOfDay }
import zone { LocalTime }

pub type Weekday = mon | tue | wed | thu | fri | sat | sun
pub type Weekdays = List<Weekday> where 1 <= it.size <= 7, "must have 1 to 7 days"

// A window begins at `from` on each of its days, and ends just before the next `until`. So it may
// run past midnight, and it lasts a whole day if the two are equal.
pub data Window is Json { days: Weekdays, from: TimeOfDay, until: TimeOfDay }

pub type OpeningWindows = List<Window> where not it.is_empty(), "must have at least one window"

// Extended hours are for tenants who aren't under curfew.
pub data Hours is Json { opening: OpeningWindows, extended: List<Window> = [] }

pub const default_hours = Hours {
  opening: [
    Window {
      days: Weekday.all,
      from: TimeOfDay { hour: 6, minute: 0, second: 0, ms: 0 },
      until: TimeOfDay { hour: 22, minute: 0, second: 0, ms: 0 },
    },
  ],
}

pub type Period = opening | extended | closed

fn Window.covers(self, now: LocalTime) -> Bool {
  weekday = now.date.weekday() - 1
  has_begun_today = @days.has(Weekday.all[weekday]) and @from <= now.time
  if @from < @until { return has_begun_today and now.time < @until }
  has_begun_today or (@days.has(Weekday.all[(weekday + 6) % 7]) and now.time < @until)
}

pub fn Hours.period_at(self, now: LocalTime) -> Period {
  if @opening.any(window => window.covers(now)) { return :opening }
  if @extended.any(window => window.covers(now)) { :extended } else { :closed }
}
