// When one of several units is on shift. Unlike their `Starts`, it suits work of any length, so it
// can be worked out once for many manholes.
part of hours

// For each minute of the week, the longest work that one of the units could begin then.
pub type Cover { longest: List<u16> } where longest.size == minutes_per_week

pub spec fn Cover.fits(self, start: Int, work: Int) -> Bool {
  @longest[start.floor_mod(minutes_per_week)] >= work
}

// It has no unit.
pub fn Cover.new() -> Cover { Cover { longest: List.filled(minutes_per_week, u16(0)) } }

pub fn Stretches.cover(self) -> Cover {
  var longest = List.filled(minutes_per_week, u16(0))
  for span in @spans {
    for time in max(span.start, 0)..min(span.end, minutes_per_week) {
      longest[time] = u16(span.end - time)
    }
  }

  Cover { longest }
}

// Units never hand over, so one's shift doesn't lengthen another's.
pub fn Cover.add(edit self, other: Cover) {
  for time in 0..minutes_per_week { @longest[time] = max(@longest[time], other.longest[time]) }
}

// Those of the starts at which one of the units is on shift for all of the work.
pub fn Starts.within(self, cover: Cover, work: WorkMinutes) -> Starts {
  var spans = List<Span>()
  for span in @spans {
    var time = span.start
    while time < span.end {
      while time < span.end and cover.longest[time] < work { time += 1 }
      start = time
      while time < span.end and cover.longest[time] >= work { time += 1 }
      if start < time { spans.push(Span { start, end: time }) }
    }
  }

  Starts { spans }
}
