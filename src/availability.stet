// When the road and the units that one visit needs are available, each alone and all at once.
import ./diary { Diary }
import ./hours { Minute, minutes_per_week, Starts, WorkMinutes }

// A unit's diaries have its bookings and its closures. A road's have the town's closures and its
// own.
pub type Availability { starts: Starts, diaries: (Diary, Diary), work: WorkMinutes }

pub spec fn Availability.has(self, time: Int) -> Bool {
  @starts.has(time)
    and @diaries.0.is_free(time, time + @work)
    and @diaries.1.is_free(time, time + @work)
}

// `answer` is the first time that it has, from `asked` on.
spec fn Availability.is_first(self, asked: Int, answer: Int) -> Bool {
  answer >= asked and @has(answer) and every time in asked..answer { not @has(time) }
}

// The time in the week from `began` that has the same day and hour as this one.
spec fn in_week_from(began: Int, time: Int) -> Int {
  began + (time - began).floor_mod(minutes_per_week)
}

// It's none if there are no starts.
pub fn Availability.of(
  take starts: Starts,
  take diaries: (Diary, Diary),
  work: WorkMinutes,
) -> Availability? {
  claim every time: Int {
    (result is some(times) and times.has(time))
      == ((old starts).has(time)
        and (old diaries).0.is_free(time, time + work)
        and (old diaries).1.is_free(time, time + work))
  }

  if starts.is_empty() { none } else { Availability { starts, diaries, work } }
}

// The first of the starts, at `from` or later, for which both diaries are free.
fn Availability.next(self, from: Minute) -> Minute {
  claim @is_first(from, result)

  // This ends, since the starts repeat every week and the diaries run out.
  var earliest = from
  loop {
    start = @starts.next(earliest) else panic("it has a start")
    earliest = @diaries.1.first_free(@diaries.0.first_free(start, @work), @work)
    if earliest == start { return start }
  }
}

// When the first of its bookings and closures ends after `time`, or `limit` if that's sooner.
fn Availability.next_release(self, time: Minute, limit: Minute) -> Minute {
  // Until then, it has no time that it lacks in the first week.
  claim result <= limit
  claim every later in time..result {
    if @has(later) { @has(in_week_from(time, later)) }
  }

  min(limit, min(@diaries.0.next_end(time) else limit, @diaries.1.next_end(time) else limit))
}

pub data Candidate { id: Text, times: Availability }

// The units of one kind that a visit could have.
pub type Pool {
  units: List<Candidate>,

  // For each unit, the last time that was asked about and the answer. A search asks again and again
  // with later times, and this keeps it from going through the diaries each time.
  last: List<(Minute, Minute)?>,
}
  claim @last.size == @units.size
  claim every at in 0..@units.size {
    if @last[at] is some((asked, answer)) { @units[at].times.is_first(asked, answer) }
  }

pub spec fn Pool.has(self, time: Int) -> Bool {
  any unit in @units { unit.times.has(time) }
}

pub spec fn Pool.offers(self, id: Text, time: Int) -> Bool {
  any unit in @units { unit.id == id and unit.times.has(time) }
}

pub fn Pool.new(take units: List<Candidate>) -> Pool {
  last = List<(Minute, Minute)?>.filled(units.size, none)
  Pool { units, last }
}

fn Pool.next(edit self, at: Size, from: Minute) -> Minute {
  require at < @units.size
  claim @units[at].times.is_first(from, result)

  if @last[at] is some((asked, answer)) and asked <= from <= answer { return answer }
  start = @units[at].times.next(from)
  @last[at] = (from, start)
  start
}

// Which of the units can start soonest, and when.
fn Pool.soonest(edit self, from: Minute) -> (Size, Minute) {
  require not @units.is_empty()
  claim result.0 < @units.size and result.1 >= from and @units[result.0].times.has(result.1)
  claim every time in from..result.1 { not @has(time) }

  var best = 0, start = @next(0, from)
  for at in 1..@units.size {
    invariant every i in 0..at {
      every time in from..start { not @units[i].times.has(time) }
    }

    if start == from { break }
    free = @next(at, from)
    if free < start {
      best = at
      start = free
    }
  }

  (best, start)
}

// Like Availability.next_release, for all of the units, but only of the times from `from`. So a
// unit that's booked solid counts as released only when it can next start.
fn Pool.next_release(edit self, time: Minute, from: Minute, limit: Minute) -> Minute {
  require time <= from
  claim result <= limit
  claim every later in from..result {
    if @has(later) { @has(in_week_from(time, later)) }
  }

  var first = limit
  for at in 0..@units.size {
    invariant first <= limit
    invariant every i in 0..at {
      every later in from..first {
        if @units[i].times.has(later) { @units[i].times.has(in_week_from(time, later)) }
      }
    }

    release = @units[at].times.next_release(time, first)
    if release < first { first = min(first, max(release, @next(at, from))) }
  }

  first
}

pub data Needs { road: Availability, robots: Pool, trucks: Pool, teams: Pool, wants_team: Bool }

pub spec fn Needs.are_met(self, time: Int) -> Bool {
  @road.has(time)
    and @robots.has(time)
    and @trucks.has(time)
    and (@teams.has(time) or not @wants_team)
}

// Like Pool.next_release, for all of the needs.
fn Needs.next_release(edit self, time: Minute, from: Minute) -> Minute {
  require time <= from
  claim every later in from..result {
    if @are_met(later) { @are_met(in_week_from(time, later)) }
  }

  var first = @road.next_release(time, Int.max_value())
  first = @robots.next_release(time, from, first)
  first = @trucks.next_release(time, from, first)
  @teams.next_release(time, from, first)
}

// The first time, at `from` or later, when all of the needs are met, with the robot, the truck and
// any traffic team. They have to share a start. Then the search ends, since that comes round every
// week and the diaries run out.
pub fn Needs.first_met(take self, from: Minute) -> (Minute, Text, Text, Text?) {
  claim result.0 >= from and every time in from..result.0 { not (old self).are_met(time) }
  claim (old self).road.has(result.0)
    and (old self).robots.offers(result.1, result.0)
    and (old self).trucks.offers(result.2, result.0)
  claim if result.3 is some(team) {
    old @wants_team and (old self).teams.offers(team, result.0)
  } else {
    not old @wants_team
  }

  // Each need in turn puts the time off, until they all agree.
  var earliest = from, week_began = from
  loop {
    invariant from <= week_began <= earliest
    invariant every time in from..earliest { not (old self).are_met(time) }

    start = @road.next(earliest)
    (robot, with_robot) = @robots.soonest(start)
    (truck, with_truck) = @trucks.soonest(with_robot)
    var traffic_team: Text? = none
    earliest = with_truck
    if @wants_team {
      (team, with_team) = @teams.soonest(with_truck)
      traffic_team = @teams.units[team].id
      earliest = with_team
    }

    if earliest == start {
      return (start, @robots.units[robot].id, @trucks.units[truck].id, traffic_team)
    }

    // After a whole week with no start, there's none until some booking or closure ends. Without
    // this, a long closure of one crew's robot and another's truck would be crossed a shift at a
    // time.
    prove every time in from..earliest { not (old self).are_met(time) }
    if earliest >= week_began + minutes_per_week {
      earliest = max(earliest, @next_release(week_began, earliest))
      week_began = earliest
    }
  }
}
