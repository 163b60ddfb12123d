// When work is permitted on a road.
import json { Json }

pub const minutes_per_day = 24 * 60
const minutes_per_week = 7 * minutes_per_day

// A time on the town's clocks, in minutes since the start of a Monday (see local_time.stet).
pub type Minute = Int

// How long one visit takes.
pub type WorkMinutes = Int where 15 <= it <= 720

pub table Weekday | days_after_monday: Int {
  mon             | 0
  tue             | 1
  wed             | 2
  thu             | 3
  fri             | 4
  sat             | 5
  sun             | 6
}

pub Weekday is Json

pub type Days = List<Weekday> where 1 <= it.size <= 7
pub type MinuteOfDay = Int where 0 <= it < minutes_per_day
pub type WindowMinutes = Int where 0 < it <= minutes_per_day

// Work is permitted from `opens` on each of `days`. A window may run on past midnight.
pub data Window { days: Days, opens: MinuteOfDay, length: WindowMinutes }

// The minutes from the window's latest opening on `day` until `time`.
fn Window.minutes_since_opening(self, day: Weekday, time: Minute) -> Int {
  (time - day.days_after_monday * minutes_per_day - @opens).floor_mod(minutes_per_week)
}

// What the town's clocks show: 0 is Monday, and 0 is midnight.
spec fn day_at(time: Int) -> Int { time.floor_mod(minutes_per_week) / minutes_per_day }
spec fn clock_at(time: Int) -> Int { time.floor_mod(minutes_per_week) % minutes_per_day }

// The window that opens on `day` is open at this time, on that day or early on the next.
spec fn is_open(window: Window, day: Weekday, time: Int) -> Bool {
  closes = window.opens + window.length
  (day_at(time) == day.days_after_monday and window.opens <= clock_at(time) < closes)
    or (day_at(time) == (day.days_after_monday + 1) % 7
      and clock_at(time) + minutes_per_day < closes)
}

pub spec fn is_permitted(windows: [Window], time: Int) -> Bool {
  any window in windows {
    any day in window.days { is_open(window, day, time) }
  }
}

// Every minute of the work is permitted, if it begins at `start`.
pub spec fn can_start(windows: [Window], start: Int, work: Int) -> Bool {
  every time in start..start + work { is_permitted(windows, time) }
}

spec fn is_inside(window: Window, day: Weekday, start: Int, work: Int) -> Bool {
  opening = day.days_after_monday * minutes_per_day + window.opens
  (start - opening).floor_mod(minutes_per_week) + work <= window.length
}

// The window that opens on `day` permits no start from `from` until `soonest`, or ever if that's
// none.
spec fn is_shut(window: Window, day: Weekday, from: Int, soonest: Int?, work: Int) -> Bool {
  until = soonest else return window.length < work
  every time in from..until { not is_inside(window, day, time, work) }
}

// Whether the work fits inside one window, if it begins at `start`.
pub fn permit(windows: [Window], start: Minute, work: WorkMinutes) -> Bool {
  claim result == can_start(windows, start, work)

  windows.any(window => {
    window.days.any(day => window.minutes_since_opening(day, start) + work <= window.length)
  })
}

// The first start, at `from` or later, that the windows permit. It's none if they're all too short.
pub fn next_start(windows: [Window], from: Minute, work: WorkMinutes) -> Minute? {
  claim if result is none {
    every time: Int { not can_start(windows, time, work) }
  }

  claim if result is some(start) { start >= from and can_start(windows, start, work) }
  claim if result is some(start) {
    every time in from..start { not can_start(windows, time, work) }
  }

  var soonest: Minute? = none
  for at, window in windows {
    invariant every i in 0..at {
      every day in windows[i].days { is_shut(windows[i], day, from, soonest, work) }
    }

    if window.length < work { continue }
    for day in window.days {
      elapsed = window.minutes_since_opening(day, from)
      if elapsed + work <= window.length { return from }
      opening = from + minutes_per_week - elapsed
      prove is_shut(window, day, from, opening, work)
      soonest = min(opening, soonest else opening)
    }
  }

  soonest
}

// Reads a time from "00:00" to "24:00" as the minutes since midnight.
pub fn parse_clock(text: Str) -> Int? {
  [h1, h2, ':', m1, m2] = text.bytes else return none
  hour = Int(try h1.to_digit(10)) * 10 + Int(try h2.to_digit(10))
  minute = Int(try m1.to_digit(10)) * 10 + Int(try m2.to_digit(10))
  if minute < 60 and hour * 60 + minute <= minutes_per_day { hour * 60 + minute } else { none }
}

fn format_clock(minutes: Int) -> Text {
  "{(minutes / 60).zero_pad(2)}:{(minutes % 60).zero_pad(2)}"
}

// If `to` is before `from`, the window closes the next morning. A whole day is "00:00" to "24:00".
pub fn Window.between(take days: Days, from: Str, to: Str) -> Window? {
  opens = try MinuteOfDay.of(try parse_clock(from))
  closes = try parse_clock(to)
  length = if closes < opens { closes + minutes_per_day - opens } else { closes - opens }
  Window { days, opens, length: try WindowMinutes.of(length) }
}

pub fn Window.from(self) -> Text { format_clock(@opens) }

pub fn Window.to(self) -> Text {
  closes = @opens + @length
  format_clock(if closes > minutes_per_day { closes - minutes_per_day } else { closes })
}
