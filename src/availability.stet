// When a road, or one of several units, is available for one visit.
import ./diary { Diary }
import ./hours { Minute, Starts, WorkMinutes }

pub type Availability { starts: Starts, diaries: List<Diary>, work: WorkMinutes }

// It's none if there are no starts.
pub fn Availability.of(
  take starts: Starts,
  take diaries: List<Diary>,
  work: WorkMinutes,
) -> Availability? {
  if starts.is_empty() { none } else { Availability { starts, diaries, work } }
}

// The first of the starts, at `from` or later, for which every diary is free.
pub fn Availability.next(self, from: Minute) -> Minute {
  // This ends, since the starts repeat every week and the diaries run out.
  var earliest = from
  loop {
    start = @starts.next(earliest) else panic("it has a start")
    earliest = start
    for diary in @diaries { earliest = diary.first_free(earliest, @work) }
    if earliest == start { return start }
  }
}

// When the first of its bookings and closures ends after `time`, or `limit` if that's sooner.
pub fn Availability.next_release(self, time: Minute, limit: Minute) -> Minute {
  var first = limit
  for diary in @diaries { first = min(first, diary.next_end(time) else first) }
  first
}

pub data Candidate { id: Text, times: Availability }

// The units of one kind that a visit could have.
pub type Pool {
  pub readonly units: List<Candidate>,

  // For each unit, the last time that was asked about and the answer. A search asks again and again
  // with later times, and this keeps it from going through the diaries each time.
  last: List<(Minute, Minute)?>,
}

pub fn Pool.new(take units: List<Candidate>) -> Pool {
  last = List<(Minute, Minute)?>.filled(units.size, none)
  Pool { units, last }
}

fn Pool.next(edit self, at: Size, from: Minute) -> Minute {
  if @last[at] is some((asked, answer)) and asked <= from <= answer { return answer }
  start = @units[at].times.next(from)
  @last[at] = (from, start)
  start
}

// Which of the units can start soonest, and when.
pub fn Pool.soonest(edit self, from: Minute) -> (Size, Minute) {
  require not @units.is_empty()

  var best = 0, start = @next(0, from)
  for at in 1..@units.size {
    if start == from { break }
    free = @next(at, from)
    if free < start {
      best = at
      start = free
    }
  }

  (best, start)
}

// Like Availability.next_release, for all of the units.
pub fn Pool.next_release(self, time: Minute, limit: Minute) -> Minute {
  var first = limit
  for unit in @units { first = unit.times.next_release(time, first) }
  first
}
