// When one unit, or one road, is available for one visit.
import ./diary { Diary }
import ./hours { Minute, Starts, WorkMinutes }

pub type Availability {
  starts: Starts,
  diaries: List<Diary>,
  work: WorkMinutes,

  // The last time that was asked about, and the answer. A search asks again and again with later
  // times, and this keeps it from going through the diaries each time.
  last: (Minute, Minute)? = none,
}

// It's none if there are no starts.
pub fn Availability.of(
  take starts: Starts,
  take diaries: List<Diary>,
  work: WorkMinutes,
) -> Availability? {
  if starts.is_empty() { none } else { Availability { starts, diaries, work } }
}

// The first of the starts, at `from` or later, for which every diary is free.
pub fn Availability.next(edit self, from: Minute) -> Minute {
  if @last is some((asked, answer)) and asked <= from <= answer { return answer }

  // This ends, since the starts repeat every week and the diaries run out.
  var earliest = from
  loop {
    start = @starts.next(earliest) else panic("it has a start")
    earliest = start
    for diary in @diaries { earliest = diary.first_free(earliest, @work) }
    if earliest == start {
      @last = (from, start)
      return start
    }
  }
}
