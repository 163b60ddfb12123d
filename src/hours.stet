// The times of the week when a road permits work, or a unit is on shift.
part cover, proofs/hours

import json { Json }
import ./diary { Span }

pub const minutes_per_day = 24 * 60
const minutes_per_week = 7 * minutes_per_day

// A time on the town's clocks, in minutes since the start of a Monday (see local_time.stet).
pub type Minute = Int

// How long one visit takes.
pub type WorkMinutes = Int where 15 <= it <= 720

pub table Weekday | days_after_monday: Int {
  mon             | 0
  tue             | 1
  wed             | 2
  thu             | 3
  fri             | 4
  sat             | 5
  sun             | 6
}

pub Weekday is Json

pub type Days = List<Weekday> where 1 <= it.size <= 7
pub type MinuteOfDay = Int where 0 <= it < minutes_per_day
pub type WindowMinutes = Int where 0 < it <= minutes_per_day

// Work is permitted from `opens` on each of `days`. A window may run on past midnight.
pub data Window { days: Days, opens: MinuteOfDay, length: WindowMinutes }

// The minutes from the window's latest opening on `day` until `time`.
fn Window.minutes_since_opening(self, day: Weekday, time: Minute) -> Int {
  (time - day.days_after_monday * minutes_per_day - @opens).floor_mod(minutes_per_week)
}

// What the town's clocks show: 0 is Monday, and 0 is midnight.
spec fn day_at(time: Int) -> Int { time.floor_mod(minutes_per_week) / minutes_per_day }
spec fn clock_at(time: Int) -> Int { time.floor_mod(minutes_per_week) % minutes_per_day }

// The window that opens on `day` is open at this time, on that day or early on the next.
spec fn is_open(window: Window, day: Weekday, time: Int) -> Bool {
  closes = window.opens + window.length
  (day_at(time) == day.days_after_monday and window.opens <= clock_at(time) < closes)
    or (day_at(time) == (day.days_after_monday + 1) % 7
      and clock_at(time) + minutes_per_day < closes)
}

pub spec fn is_permitted(windows: [Window], time: Int) -> Bool {
  any window in windows {
    any day in window.days { is_open(window, day, time) }
  }
}

// Every minute of the work is permitted, if it begins at `start`.
pub spec fn can_start(windows: [Window], start: Int, work: Int) -> Bool {
  every time in start..start + work { is_permitted(windows, time) }
}

// For how many more minutes one of the windows stays open. It's none if they're all shut.
fn minutes_left(windows: [Window], time: Minute) -> Int? {
  claim if result is some(left) { left > 0 and can_start(windows, time, left) }
  claim if result is none { not is_permitted(windows, time) }

  for window in windows {
    for day in window.days {
      left = window.length - window.minutes_since_opening(day, time)
      if left > 0 { return left }
    }
  }

  none
}

// Whether the windows permit all of the work, if it begins at `start`.
pub fn permit(windows: [Window], start: Minute, work: WorkMinutes) -> Bool {
  claim result == can_start(windows, start, work)

  var time = start
  while time < start + work { time += minutes_left(windows, time) else return false }

  true
}

pub spec fn covers(spans: [Span], time: Int) -> Bool {
  any span in spans { span.start <= time < span.end }
}

// They're in order, with a gap after each.
spec fn are_apart(spans: [Span]) -> Bool {
  every j in 0..spans.size {
    every i in 0..j { spans[i].end < spans[j].start }
  }
}

// Each time that a window is open, from the Sunday before week 0 to the Monday after it.
fn openings(windows: [Window]) -> List<Span> {
  claim every time in 0..minutes_per_week + minutes_per_day {
    covers(result, time) == is_permitted(windows, time)
  }

  windows.flat_map(window => window.days.flat_map(day => window.openings(day)))
}

fn Window.openings(self, day: Weekday) -> List<Span> {
  claim every time in 0..minutes_per_week + minutes_per_day {
    covers(result, time) == is_open(self, day, time)
  }

  match day {
    :sun => [@opening(-1), @opening(6)]
    :mon => [@opening(0), @opening(7)]
    else => [@opening(day.days_after_monday)]
  }
}

fn Window.opening(self, days_after_monday: Int) -> Span {
  start = days_after_monday * minutes_per_day + @opens
  Span { start, end: start + @length }
}

// Joins the spans that touch or overlap.
pub fn join(take spans: List<Span>) -> List<Span> {
  claim are_apart(result)
  claim every time: Int { covers(result, time) == covers(old spans, time) }

  spans.sort_by_int(span => span.start)
  var joined = List<Span>()
  for at, span in spans {
    invariant every time: Int { covers(joined, time) == covers(spans[..at], time) }
    invariant if joined.last() is some(last) { at > 0 and last.start <= spans[at - 1].start }

    if joined.last() is some(last) and span.start <= last.end {
      joined[joined.size - 1] = Span { start: last.start, end: max(last.end, span.end) }
    } else {
      joined.push(span)
    }
  }

  joined
}

// The times in a week for which some windows are open without a break.
pub type Stretches { spans: List<Span> }
  claim are_apart(@spans)

pub spec fn Stretches.fits(self, start: Int, work: Int) -> Bool {
  is_within_one(@spans, start.floor_mod(minutes_per_week), work)
}

pub fn Stretches.new(windows: [Window]) -> Stretches {
  claim every time: Int {
    every work: WorkMinutes { result.fits(time, work) == can_start(windows, time, work) }
  }

  spans = join(openings(windows))
  prove every time: Int {
    every work: WorkMinutes {
      is_within_one(spans, time.floor_mod(minutes_per_week), work) == can_start(windows, time, work)
    }
  } by {
    no_gap_is_crossed(spans, time.floor_mod(minutes_per_week), work)
    repeats_weekly(windows, time, work)
  }

  Stretches { spans }
}

// The minutes of the week at which some work can start.
pub type Starts { spans: List<Span> }
  claim are_apart(@spans)
  claim every span in @spans { 0 <= span.start and span.end <= minutes_per_week }

pub spec fn Starts.has(self, time: Int) -> Bool { covers(@spans, time.floor_mod(minutes_per_week)) }

pub fn Starts.new(windows: [Window], work: WorkMinutes) -> Starts {
  claim every time: Int { result.has(time) == can_start(windows, time, work) }

  Stretches(windows).starts(work)
}

pub fn Stretches.starts(self, work: WorkMinutes) -> Starts {
  claim every time: Int { result.has(time) == @fits(time, work) }

  spans = @spans.filter_map(open => {
    (start, end) = (max(open.start, 0), min(open.end - work + 1, minutes_per_week))
    if start < end { some(Span { start, end }) } else { none }
  })

  Starts { spans }
}

pub fn Starts.is_empty(self) -> Bool {
  claim if result {
    every time: Int { not @has(time) }
  }

  @spans.is_empty()
}

pub fn Starts.union(all: [Starts]) -> Starts {
  claim every time: Int {
    result.has(time) == any each in all { each.has(time) }
  }

  spans = join(all.flat_map(each => each.spans))
  prove every span in spans { covers(spans, span.start) and covers(spans, span.end - 1) }
  Starts { spans }
}

pub fn Starts.intersection(self, other: Starts) -> Starts {
  claim every time: Int { result.has(time) == (@has(time) and other.has(time)) }

  var spans = List<Span>(), i = 0, j = 0
  while i < @spans.size and j < other.spans.size {
    invariant if i < @spans.size and j < other.spans.size {
      every span in spans { span.end < max(@spans[i].start, other.spans[j].start) }
    }

    invariant every a in 0..@spans.size {
      every b in 0..other.spans.size {
        every time in max(@spans[a].start, other.spans[b].start)..min(
          @spans[a].end,
          other.spans[b].end,
        ) {
          (a >= i and b >= j) or covers(spans, time)
        }
      }
    }

    (mine, theirs) = (@spans[i], other.spans[j])
    (start, end) = (max(mine.start, theirs.start), min(mine.end, theirs.end))
    if start < end { spans.push(Span { start, end }) }
    if mine.end <= theirs.end { i += 1 } else { j += 1 }
  }

  Starts { spans }
}

// The first start at `from` or later. It's none if the hours are never long enough.
pub fn Starts.next(self, from: Minute) -> Minute? {
  claim if result is none {
    every time: Int { not @has(time) }
  }

  claim if result is some(start) { start >= from and @has(start) }
  claim if result is some(start) {
    every time in from..start { not @has(time) }
  }

  elapsed = from.floor_mod(minutes_per_week)
  week = from - elapsed
  match @spans.get(@spans.partition_point(span => span.end <= elapsed)) {
    some(span) => max(from, week + span.start)
    none => week + minutes_per_week + (try @spans.first()).start
  }
}

// Reads a time from "00:00" to "24:00" as the minutes since midnight.
pub fn parse_clock(text: Str) -> Int? {
  [h1, h2, ':', m1, m2] = text.bytes else return none
  hour = Int(try h1.to_digit(10)) * 10 + Int(try h2.to_digit(10))
  minute = Int(try m1.to_digit(10)) * 10 + Int(try m2.to_digit(10))
  if minute < 60 and hour * 60 + minute <= minutes_per_day { hour * 60 + minute } else { none }
}

fn format_clock(minutes: Int) -> Text {
  "{(minutes / 60).zero_pad(2)}:{(minutes % 60).zero_pad(2)}"
}

// If `to` is before `from`, the window closes the next morning. A whole day is "00:00" to "24:00".
pub fn Window.between(take days: Days, from: Str, to: Str) -> Window? {
  opens = try MinuteOfDay.of(try parse_clock(from))
  closes = try parse_clock(to)
  length = if closes < opens { closes + minutes_per_day - opens } else { closes - opens }
  Window { days, opens, length: try WindowMinutes.of(length) }
}

pub fn Window.from(self) -> Text { format_clock(@opens) }

pub fn Window.to(self) -> Text {
  closes = @opens + @length
  format_clock(if closes > minutes_per_day { closes - minutes_per_day } else { closes })
}
