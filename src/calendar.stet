// The register keeps whole days, by the town's own clocks.
import settings
import time { Date }
import tzdata
import zone { Zone }

pub fn zone_from_settings() -> Zone {
  settings.parsed("TIME_ZONE", tzdata.load, "a time zone such as Europe/London") else Zone.new_utc()
}

pub fn today() -> Date { settings.Given<Zone>.get().to_local(Clock.now()).date }

// Callers pass today or an earlier day.
pub fn days_after(day: Date, days: Int) -> Date {
  day.plus_days(days) else panic("the clock is near the end of the year 9999")
}
