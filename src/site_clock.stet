// The date and time at the facility. Due dates, waiting days and opening hours all go by it.
import settings
import time { Date }
import tzdata
import zone { LocalTime, Zone }

// There is no default, since the wrong zone would close the gate during opening hours.
pub fn zone_from_settings() -> Zone {
  settings.parsed("TIME_ZONE", name => tzdata.load(name), "a time zone, such as America/Chicago")
    else fail settings.invalid("TIME_ZONE", "is required")
}

pub fn at(moment: Moment) -> LocalTime { settings.Given<Zone>.get().to_local(moment) }
pub fn now() -> LocalTime { at(Clock.now()) }
pub fn today() -> Date { now().date }
