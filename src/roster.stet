// The fleet and its shifts, in the form that planning asks about them.
import ./booking { Fleet }
import ./hours { Cover, Starts, Stretches, WorkMinutes }

data Shifts { stretches: Stretches, cover: Cover }

pub type Roster {
  pub readonly fleet: Fleet,
  shifts: Map<Text, Shifts>,  // of the units that have them

  // Many manholes can use the same units, so what those cover between them is remembered.
  covers: Map<List<Text>, Cover> = Map(),
}

pub fn Roster.new(take fleet: Fleet) -> Roster {
  var shifts = Map<Text, Shifts>()
  for id, unit in fleet {
    stretches = Stretches(unit.shifts else continue)
    shifts[id] = Shifts { stretches, cover: stretches.cover() }
  }

  Roster { fleet, shifts }
}

// Those of the starts at which the unit is on shift for all of the work.
pub fn Roster.with_unit(self, starts: Starts, unit: Str, work: WorkMinutes) -> Starts {
  shifts = @shifts.get(unit) else return starts
  starts.intersection(shifts.stretches.starts(work))
}

// Those of the starts at which one of the units is on shift for all of the work.
pub fn Roster.with_any(
  edit self,
  take starts: Starts,
  units: List<Text>,
  work: WorkMinutes,
) -> Starts {
  if starts.is_empty() or units.any(unit => not @shifts.has(unit)) { return starts }
  if @covers.get(units) is some(known) { return starts.within(known, work) }

  var cover = Cover()
  for unit in units {
    if @shifts.get(unit) is some(shifts) { cover.add(shifts.cover) }
  }

  shared = starts.within(cover, work)
  @covers[units] = cover
  shared
}
