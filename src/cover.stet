// When one of several units is on shift. Unlike their `Starts`, it suits work of any length, so it
// can be worked out once for many manholes.
part of hours

// For each minute of the week, the longest work that one of the units could begin then.
pub type Cover { longest: List<u16> } where longest.size == minutes_per_week

pub spec fn Cover.fits(self, start: Int, work: Int) -> Bool {
  @longest[start.floor_mod(minutes_per_week)] >= work
}

// It has no unit.
pub fn Cover.new() -> Cover {
  claim every time: Int {
    every work: WorkMinutes { not result.fits(time, work) }
  }

  Cover { longest: List.filled(minutes_per_week, u16(0)) }
}

pub fn Stretches.cover(self) -> Cover {
  claim every time: Int {
    every work: WorkMinutes { result.fits(time, work) == @fits(time, work) }
  }

  var longest = List.filled(minutes_per_week, u16(0))
  for at, span in @spans {
    invariant every minute in 0..minutes_per_week {
      every work: WorkMinutes {
        (longest[minute] >= work) == is_within_one(@spans[..at], minute, work)
      }
    }

    for time in max(span.start, 0)..min(span.end, minutes_per_week) {
      longest[time] = u16(span.end - time)
    }
  }

  Cover { longest }
}

// Units never hand over, so one's shift doesn't lengthen another's.
pub fn Cover.add(edit self, other: Cover) {
  claim every time: Int {
    every work: WorkMinutes {
      @fits(time, work) == ((old self).fits(time, work) or other.fits(time, work))
    }
  }

  for time in 0..minutes_per_week { @longest[time] = max(@longest[time], other.longest[time]) }
}

// Those of the starts at which one of the units is on shift for all of the work.
pub fn Starts.within(self, cover: Cover, work: WorkMinutes) -> Starts {
  claim every time: Int { result.has(time) == (@has(time) and cover.fits(time, work)) }

  var spans = List<Span>()
  for at, span in @spans {
    invariant are_apart(spans)

    // What's been found is just the covered part of the spans so far.
    invariant every minute in 0..minutes_per_week {
      covers(spans, minute) == (covers(@spans[..at], minute) and cover.longest[minute] >= work)
    }

    var time = span.start
    while time < span.end {
      invariant every found in spans {
        0 <= found.start
          and found.end <= time
          and (found.end < time or time == span.end or cover.longest[time] < work)
      }

      invariant every minute in 0..minutes_per_week {
        covers(spans, minute)
          == ((covers(@spans[..at], minute) or span.start <= minute < time)
            and cover.longest[minute] >= work)
      }

      start = cover.run_end(time, span.end, longest => longest < work)
      time = cover.run_end(start, span.end, longest => longest >= work)
      if start < time { spans.push(Span { start, end: time }) }
    }
  }

  Starts { spans }
}

// The first minute from `from` at which `goes_on` is false, or else `limit`.
fn Cover.run_end(self, from: Int, limit: Int, goes_on: fn(u16) -> Bool) -> Int {
  from + (@longest[from..limit].find_where(longest => not goes_on(longest)) else limit - from)
}
