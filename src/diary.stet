// The times for which one robot, truck or traffic team is taken.
import ./hours { Minute, WorkMinutes }

// It includes `start` and not `end`, so one visit may begin as another ends.
pub data Span { start: Minute, end: Minute } where start < end

// The spans are in order, and don't overlap.
pub type Diary { spans: List<Span> = [] }

pub fn Diary.new() -> Diary { Diary {} }

// The first time, at `from` or later, when it's free for long enough.
pub fn Diary.first_free(self, from: Minute, work: WorkMinutes) -> Minute {
  var start = from
  for at in @spans.partition_point(span => span.end <= from)..@spans.size {
    if start + work <= @spans[at].start { break }
    start = @spans[at].end
  }

  start
}

// It has to be free for the whole span.
pub fn Diary.reserve(edit self, span: Span) {
  @spans.insert(@spans.partition_point(taken => taken.end <= span.start), span)
}
