// The fleet, its shifts and the closures, in the form that planning asks about them.
import ./booking { Fleet }
import ./diary { Diary, Span }
import ./hours { Cover, Starts, Stretches, WorkMinutes }
import ./town { Closure, Scope }

type Shifts { stretches: Stretches, cover: Cover }
  claim every time: Int {
    every work: WorkMinutes { @cover.fits(time, work) == @stretches.fits(time, work) }
  }

pub spec fn is_on_shift(fleet: Fleet, unit: Text, start: Int, work: Int) -> Bool {
  if fleet.get(unit)?.shifts is some(shifts) { hours.can_start(shifts, start, work) } else { true }
}

spec fn matches_fleet(shifts: Shifts?, fleet: Fleet, unit: Text) -> Bool {
  every time: Int {
    every work: WorkMinutes {
      is_on_shift(fleet, unit, time, work)
        == if shifts is some(known) { known.stretches.fits(time, work) } else { true }
    }
  }
}

spec fn is_cover_of(cover: Cover, fleet: Fleet, units: [Text]) -> Bool {
  every time: Int {
    every work: WorkMinutes {
      cover.fits(time, work) == any unit in units { is_on_shift(fleet, unit, time, work) }
    }
  }
}

spec fn is_diary_of(diary: Diary, closures: [Closure], scope: Scope) -> Bool {
  every start: Int {
    every work: WorkMinutes {
      diary.is_free(start, start + work)
        == (booking.is_open(closures, scope, start, start + work)
          and if scope is :road(_) { booking.is_open(closures, :town, start, start + work) })
    }
  }
}

pub type Roster {
  pub readonly fleet: Fleet,
  pub readonly closures: List<Closure>,
  shifts: Map<Text, Shifts>,  // of the units that have them
  closed: Map<Scope, Diary>,

  // Many manholes can use the same units, so what those cover between them is remembered.
  covers: Map<List<Text>, Cover> = Map(),
}
  claim every unit: Text { matches_fleet(@shifts.get(unit), @fleet, unit) }
  claim every closure in @closures { @closed.has(closure.scope) }
  claim every scope, diary in @closed { is_diary_of(diary, @closures, scope) }
  claim every units, cover in @covers { is_cover_of(cover, @fleet, units) }

pub fn Roster.new(take fleet: Fleet, take closures: List<Closure>) -> Roster {
  var shifts = Map<Text, Shifts>()
  for id, unit in fleet {
    stretches = Stretches(unit.shifts else continue)
    shifts[id] = Shifts { stretches, cover: stretches.cover() }
  }

  var closed = Map<Scope, Diary>()
  for closure in closures {
    if not closed.has(closure.scope) { closed[closure.scope] = diary_of(closures, closure.scope) }
  }

  Roster { fleet, closures, shifts, closed }
}

fn diary_of(closures: [Closure], scope: Scope) -> Diary {
  claim is_diary_of(result, closures, scope)

  Diary.of(closures.filter_map(each => {
    applies = each.scope == scope or (each.scope is :town and scope is :road(_))
    if applies { some(each.span) } else { none }
  }))
}

// When it's closed. Closing the town closes every road, which stops all work, so a unit has only
// its own closures.
pub fn Roster.closed_times(self, scope: Scope) -> Diary {
  claim is_diary_of(result, @closures, scope)

  if @closed.get(scope) is some(own) { return own }
  if scope is :road(_) and @closed.get(:town) is some(town) { town } else { Diary() }
}

// Those of the starts at which the unit is on shift for all of the work.
pub fn Roster.with_unit(self, starts: Starts, unit: Str, work: WorkMinutes) -> Starts {
  claim every time: Int {
    result.has(time) == (starts.has(time) and is_on_shift(@fleet, unit, time, work))
  }

  shifts = @shifts.get(unit) else return starts
  starts.intersection(shifts.stretches.starts(work))
}

// Those of the starts at which one of the units is on shift for all of the work.
pub fn Roster.with_any(
  edit self,
  take starts: Starts,
  units: List<Text>,
  work: WorkMinutes,
) -> Starts {
  claim every time: Int {
    result.has(time)
      == ((old starts).has(time) and any unit in units { is_on_shift(@fleet, unit, time, work) })
  }

  if starts.is_empty() or units.any(unit => not @shifts.has(unit)) { return starts }
  if @covers.get(units) is some(known) { return starts.within(known, work) }

  var cover = Cover()
  for at, unit in units {
    invariant is_cover_of(cover, @fleet, units[..at])

    if @shifts.get(unit) is some(shifts) { cover.add(shifts.cover) }
  }

  shared = starts.within(cover, work)
  @covers[units] = cover
  shared
}
