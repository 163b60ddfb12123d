// The fleet, its shifts and the closures, in the form that planning asks about them.
import ./booking { Fleet }
import ./diary { Diary, Span }
import ./hours { Cover, Starts, Stretches, WorkMinutes }
import ./town { Closure, Scope }

data Shifts { stretches: Stretches, cover: Cover }

pub type Roster {
  pub readonly fleet: Fleet,
  pub readonly closures: List<Closure>,
  shifts: Map<Text, Shifts>,  // of the units that have them
  closed: Map<Scope, Diary>,

  // Many manholes can use the same units, so what those cover between them is remembered.
  covers: Map<List<Text>, Cover> = Map(),
}

pub fn Roster.new(take fleet: Fleet, take closures: List<Closure>) -> Roster {
  var shifts = Map<Text, Shifts>()
  for id, unit in fleet {
    stretches = Stretches(unit.shifts else continue)
    shifts[id] = Shifts { stretches, cover: stretches.cover() }
  }

  var closed = Map<Scope, Diary>()
  for closure in closures {
    if not closed.has(closure.scope) { closed[closure.scope] = diary_of(closures, closure.scope) }
  }

  Roster { fleet, closures, shifts, closed }
}

fn diary_of(closures: [Closure], scope: Scope) -> Diary {
  Diary.of(closures.filter_map(each => if each.scope == scope { some(each.span) } else { none }))
}

// The closures that have just this scope.
pub fn Roster.closed_times(self, scope: Scope) -> Diary { @closed.get(scope) else Diary() }

// Those of the starts at which the unit is on shift for all of the work.
pub fn Roster.with_unit(self, starts: Starts, unit: Str, work: WorkMinutes) -> Starts {
  shifts = @shifts.get(unit) else return starts
  starts.intersection(shifts.stretches.starts(work))
}

// Those of the starts at which one of the units is on shift for all of the work.
pub fn Roster.with_any(
  edit self,
  take starts: Starts,
  units: List<Text>,
  work: WorkMinutes,
) -> Starts {
  if starts.is_empty() or units.any(unit => not @shifts.has(unit)) { return starts }
  if @covers.get(units) is some(known) { return starts.within(known, work) }

  var cover = Cover()
  for unit in units {
    if @shifts.get(unit) is some(shifts) { cover.add(shifts.cover) }
  }

  shared = starts.within(cover, work)
  @covers[units] = cover
  shared
}
