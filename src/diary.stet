// The times for which one robot, truck or traffic team is taken, or something is closed.
import ./hours { Minute, WorkMinutes }

// It includes `start` and not `end`, so one visit may begin as another ends.
pub data Span { start: Minute, end: Minute } where start < end

// The spans are in order, and don't overlap.
pub type Diary { pub readonly spans: List<Span> = [] }
  claim every j in 0..@spans.size {
    every i in 0..j { @spans[i].end <= @spans[j].start }
  }

pub spec fn Diary.is_free(self, start: Int, end: Int) -> Bool {
  every span in @spans { span.end <= start or end <= span.start }
}

pub fn Diary.new() -> Diary { Diary {} }

// The spans may overlap, and be in any order.
pub fn Diary.of(spans: [Span]) -> Diary {
  claim every start: Int {
    every end: Int {
      if start < end {
        result.is_free(start, end) == every span in spans { span.end <= start or end <= span.start }
      }
    }
  }

  joined = hours.join(copy spans)
  prove every start: Int {
    every span in spans {
      if start < span.end { hours.covers(joined, max(start, span.start)) }
    }
  }

  prove every start: Int {
    every span in joined {
      if start < span.end { hours.covers(spans, max(start, span.start)) }
    }
  }

  Diary { spans: joined }
}

// The first time, at `from` or later, when it's free for long enough.
pub fn Diary.first_free(self, from: Minute, work: WorkMinutes) -> Minute {
  claim result >= from and @is_free(result, result + work)
  claim every time in from..result { not @is_free(time, time + work) }

  var start = from
  for at in @spans.partition_point(span => span.end <= from)..@spans.size {
    if start + work <= @spans[at].start { break }
    start = @spans[at].end
  }

  start
}

pub fn Diary.reserve(edit self, span: Span) {
  proved require @is_free(span.start, span.end)
  claim @spans.has(span)
  claim every earlier in old @spans { @spans.has(earlier) }

  @spans.insert(@spans.partition_point(taken => taken.end <= span.start), span)
}
