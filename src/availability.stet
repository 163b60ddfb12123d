// When one unit could start one visit.
import ./diary { Diary }
import ./hours { Minute, Starts, WorkMinutes }

pub type Availability {
  starts: Starts,
  booked: Diary,
  work: WorkMinutes,

  // The last time that was asked about, and the answer. A search asks again and again with later
  // times, and this keeps it from going through the diary each time.
  last: (Minute, Minute)? = none,
}

// It's none if there are no starts.
pub fn Availability.of(
  take starts: Starts,
  take booked: Diary,
  work: WorkMinutes,
) -> Availability? {
  if starts.is_empty() { none } else { Availability { starts, booked, work } }
}

// The first of the starts, at `from` or later, for which it's free.
pub fn Availability.next(edit self, from: Minute) -> Minute {
  if @last is some((asked, answer)) and asked <= from <= answer { return answer }

  // This ends, since the starts repeat every week and the diary runs out.
  var earliest = from
  loop {
    start = @starts.next(earliest) else panic("it has a start")
    earliest = @booked.first_free(start, @work)
    if earliest == start {
      @last = (from, start)
      return start
    }
  }
}
