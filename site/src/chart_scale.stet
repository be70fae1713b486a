// Where each time goes on the chart, which shows whole days of this device's time zone.
import locale
import time
import ../../share/badges { Zoom }

pub data Tick { at: Moment, label: Text }
pub data Scale { start: Moment, end: Moment, ticks: List<Tick> }

// The days have `at` in the middle, unless that would go past today. This is none where the time
// zone isn't known, as when the server draws the first screen.
pub fn around(at: Moment, now: Moment, zoom: Zoom) -> Scale? {
  last = min(try (try locale.local_date(at)).plus_days(zoom.days / 2), try locale.local_date(now))
  first = try last.plus_days(1 - zoom.days)
  Scale {
    start: try hour_of(first, 0),
    end: try hour_of(try last.plus_days(1), 0),
    ticks: ticks_for(first, last),
  }
}

fn ticks_for(first: time.Date, last: time.Date) -> List<Tick> {
  if first == last {
    hours = [0, 4, 8, 12, 16, 20].filter_map(hour => hour_of(first, hour))
    return hours.map(at => Tick { at, label: locale.moment_time(at) })
  }

  days = first.through(last)
  labeled = days.filter(day => days.size <= 7 or time.days_between(first, day) % 4 == 0)
  labeled
    .filter_map(day => hour_of(day, 0))
    .map(at => Tick { at, label: locale.moment_date(at, :month_and_day) })
}

fn hour_of(day: time.Date, hour: Int) -> Moment? {
  locale.moment_at(day, try time.TimeOfDay.of(hour, 0, 0))
}

// How far across the chart a time is, from 0 to 100.
pub fn Scale.percent(self, at: Moment) -> F64 {
  length = @end - @start
  100.0 * (min(max(at, @start), @end) - @start).float_seconds() / length.float_seconds()
}
