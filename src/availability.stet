// When the road and the units that one visit needs are available, each alone and all at once.
import ./diary { Diary }
import ./hours { Minute, minutes_per_day, Starts, WorkMinutes }

// When work could start with one unit, or on one road: at one of its starts, if it's neither booked
// nor closed before the work would end.
pub type Availability { starts: Starts, booked: Diary, closed: Diary, work: WorkMinutes }

pub spec fn Availability.has(self, time: Int) -> Bool {
  @starts.has(time) and @booked.is_free(time, time + @work) and @closed.is_free(time, time + @work)
}

// `answer` is the first time that it has, from `asked` on.
spec fn Availability.is_first(self, asked: Int, answer: Int) -> Bool {
  answer >= asked and @has(answer) and every time in asked..answer { not @has(time) }
}

// It's none if there are no starts.
pub fn Availability.of(
  take starts: Starts,
  take booked: Diary,
  take closed: Diary,
  work: WorkMinutes,
) -> Availability? {
  claim every time: Int {
    (result is some(times) and times.has(time))
      == ((old starts).has(time)
        and (old booked).is_free(time, time + work)
        and (old closed).is_free(time, time + work))
  }

  if starts.is_empty() { none } else { Availability { starts, booked, closed, work } }
}

// The first of the starts, at `from` or later, for which both diaries are free.
fn Availability.next(self, from: Minute) -> Minute {
  claim @is_first(from, result)

  // This ends, since the starts repeat every week and the diaries run out.
  var earliest = from
  loop {
    start = @starts.next(earliest) else panic("it has a start")
    earliest = @closed.first_free(@booked.first_free(start, @work), @work)
    if earliest == start { return start }
  }
}

pub data Candidate { id: Text, times: Availability }

// The units of one kind that a visit could have.
pub type Pool {
  units: List<Candidate>,

  // For each unit, the last time that was asked about and the answer. A search asks again and again
  // with later times, and this keeps it from going through the diaries each time.
  last: List<(Minute, Minute)?>,
}
  claim @last.size == @units.size
  claim every at in 0..@units.size {
    if @last[at] is some((asked, answer)) { @units[at].times.is_first(asked, answer) }
  }

pub spec fn Pool.has(self, time: Int) -> Bool {
  any unit in @units { unit.times.has(time) }
}

pub spec fn Pool.offers(self, id: Text, time: Int) -> Bool {
  any unit in @units { unit.id == id and unit.times.has(time) }
}

pub fn Pool.new(take units: List<Candidate>) -> Pool {
  last = List<(Minute, Minute)?>.filled(units.size, none)
  Pool { units, last }
}

fn Pool.next(edit self, at: Size, from: Minute) -> Minute {
  require at < @units.size
  claim @units[at].times.is_first(from, result)

  if @last[at] is some((asked, answer)) and asked <= from <= answer { return answer }
  start = @units[at].times.next(from)
  @last[at] = (from, start)
  start
}

// Which of the units can start soonest, and when.
fn Pool.soonest(edit self, from: Minute) -> (Size, Minute) {
  require not @units.is_empty()
  claim result.0 < @units.size and result.1 >= from and @units[result.0].times.has(result.1)
  claim every time in from..result.1 { not @has(time) }

  var best = 0, start = @next(0, from)
  for at in 1..@units.size {
    invariant every i in 0..at {
      every time in from..start { not @units[i].times.has(time) }
    }

    if start == from { break }
    free = @next(at, from)
    if free < start {
      best = at
      start = free
    }
  }

  (best, start)
}

// Leaves out the units that can't start within a day of `from`. Returns the starts of the rest, as
// if nothing were booked or closed, and when the first of those that were left out is back.
fn Pool.without_absent(edit self, from: Minute) -> (Starts, Minute) {
  claim every time in from..result.1 {
    if @has(time) { result.0.has(time) }
  }

  var present = List<Starts>(), back = Int.max_value()
  for at in 0..@units.size {
    invariant every i in 0..at {
      every time in from..back {
        if @units[i].times.has(time) {
          any starts in present { starts.has(time) }
        }
      }
    }

    start = @next(at, from)
    if start < from + minutes_per_day {
      present.push(@units[at].times.starts)
    } else {
      back = min(back, start)
    }
  }

  (Starts.union(present), back)
}

pub data Needs { road: Availability, robots: Pool, trucks: Pool, teams: Pool, wants_team: Bool }

pub spec fn Needs.are_met(self, time: Int) -> Bool {
  @road.has(time)
    and @robots.has(time)
    and @trucks.has(time)
    and (@teams.has(time) or not @wants_team)
}

// If the needs can't be met without a unit that's away, returns when the first of those is back.
fn Needs.absence_end(edit self, from: Minute) -> Minute? {
  claim if result is some(back) {
    every time in from..back { not @are_met(time) }
  }

  (robots, robot_back) = @robots.without_absent(from)
  (trucks, truck_back) = @trucks.without_absent(from)
  (shared, back) = (robots.intersection(trucks), min(robot_back, truck_back))
  if shared.is_empty() { return back }
  if not @wants_team { return none }
  (teams, team_back) = @teams.without_absent(from)
  if shared.intersection(teams).is_empty() { min(back, team_back) } else { none }
}

// How many tries a search makes before it looks for units that are away. It only affects speed.
const first_patience = 64

// The first time, at `from` or later, when all of the needs are met, with the robot, the truck and
// any traffic team. They have to share a start. Then the search ends, since that comes round every
// week and the diaries run out.
pub fn Needs.first_met(take self, from: Minute) -> (Minute, Text, Text, Text?) {
  claim result.0 >= from and every time in from..result.0 { not (old self).are_met(time) }
  claim (old self).road.has(result.0)
    and (old self).robots.offers(result.1, result.0)
    and (old self).trucks.offers(result.2, result.0)
  claim if result.3 is some(team) {
    old @wants_team and (old self).teams.offers(team, result.0)
  } else {
    not old @wants_team
  }

  // Each need in turn puts the time off, until they all agree.
  var earliest = from, tries = 0, patience = first_patience
  loop {
    invariant from <= earliest
    invariant every time in from..earliest { not (old self).are_met(time) }

    start = @road.next(earliest)
    (robot, with_robot) = @robots.soonest(start)
    (truck, with_truck) = @trucks.soonest(with_robot)
    var traffic_team: Text? = none
    earliest = with_truck
    if @wants_team {
      (team, with_team) = @teams.soonest(with_truck)
      traffic_team = @teams.units[team].id
      earliest = with_team
    }

    if earliest == start {
      return (start, @robots.units[robot].id, @trucks.units[truck].id, traffic_team)
    }

    // If one crew's robot and another's truck are away, the rest of those crews keep putting each
    // other off by one shift. Looking for that takes as long as many tries, so it's done less and
    // less often.
    prove every time in from..earliest { not (old self).are_met(time) }
    tries += 1
    if tries == patience {
      if @absence_end(earliest) is some(back) {
        earliest = max(earliest, back)
        tries = 0
        patience = first_patience
      } else {
        patience *= 2
      }
    }
  }
}
