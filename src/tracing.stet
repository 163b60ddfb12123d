// Tracing complaints to a likely shared blockage. A blockage backs up the pipes above it, so
// complaints are merged at the first manhole that all of their water passes through.

// How many pipes below an overflow its blockage is looked for. Without a limit, every complaint in
// town would be merged at the outfall.
pub const reach = 10

// Manholes' ids, in the order that water reaches them.
pub type Path = List<Text> where not it.is_empty()

// The pipe below an overflow. `suspects` are where its blockage may be, and `passed` are the
// manholes above those, from the overflow's own, that were found to be backed up from further down.
pub data Trail { passed: List<Text> = [], suspects: Path }

pub fn Trail.crosses(self, manhole: Str) -> Bool { @passed.has(manhole) or @suspects.has(manhole) }

// The manhole is flowing, so whatever still blocks this overflow is above it. If that leaves no
// suspect, the search starts over. The overflow's own manhole is never ruled out.
pub fn Trail.after_flowing(self, manhole: Str) -> Trail {
  if @suspects.find(manhole) is some(at) and at > 0 {
    return Trail { passed: @passed, suspects: copy @suspects[..at] }
  }

  whole = @passed + @suspects
  at = whole.find(manhole) else return self
  Trail { suspects: copy whole[..max(at, 1)] }
}

// The blockage was seen in this manhole, and is still there.
pub fn Trail.after_blocked_at(self, manhole: Str) -> Trail {
  at = @suspects.find(manhole) else return self
  Trail { passed: @passed + @suspects[..at], suspects: [manhole] }
}

// The manhole is backed up from further down. If it was the last suspect, the search goes on along
// `onward`, which is the path below it.
pub fn Trail.after_backed_up(self, manhole: Str, onward: Path) -> Trail {
  at = @suspects.find(manhole) else return self
  passed = @passed + @suspects[..at + 1]
  if at + 1 == @suspects.size { return Trail { passed, suspects: onward } }
  Trail { passed, suspects: copy @suspects[at + 1..] }
}

// The places where one visit could deal with a complaint.
pub data Lead { places: Path, waiting_since: Moment }

// The places that suit all of a group's leads, and the waiting time of its oldest.
pub data Group { places: Path, waiting_since: Moment }

pub fn Group.manhole(self) -> Str { @places[0] }

// `group_of` has the position in `groups` for each lead.
pub data Merged { groups: List<Group>, group_of: List<Size> }

spec fn are_apart(groups: [Group]) -> Bool {
  every i in 0..groups.size {
    every j in 0..i {
      every place in groups[i].places { not groups[j].places.has(place) }
    }
  }
}

// Takes the leads in order. Each joins the nearest group that it shares a place with, or else
// starts its own. A group's places only shrink, so no two groups ever share one.
pub fn merge(leads: [Lead]) -> Merged {
  claim result.group_of.size == leads.size
  claim every at in result.group_of { at < result.groups.size }

  // Nobody loses waiting time, and none is made up.
  claim every i in 0..leads.size {
    result.groups[result.group_of[i]].waiting_since <= leads[i].waiting_since
  }

  claim every at, group in result.groups {
    any i in 0..leads.size {
      result.group_of[i] == at and leads[i].waiting_since == group.waiting_since
    }
  }

  // Nobody is merged at a place that can't explain their overflow.
  claim every i in 0..leads.size {
    every place in result.groups[result.group_of[i]].places { leads[i].places.has(place) }
  }

  // No two visits are planned where one would do.
  claim are_apart(result.groups)

  var groups = List<Group>(), group_of = List<Size>()
  var started_with = Map<Text, Size>()  // the last group that began with each place
  for lead in leads {
    invariant every at, group in groups {
      every place in group.places { started_with.get(place) == some(at) }
    }

    if nearest_group(groups, started_with, lead) is some(at) {
      groups[at] = Group {
        places: groups[at].places.filter(place => lead.places.has(place)),
        waiting_since: min(groups[at].waiting_since, lead.waiting_since),
      }

      group_of.push(at)
    } else {
      for place in lead.places { started_with[place] = groups.size }
      group_of.push(groups.size)
      groups.push(Group { places: lead.places, waiting_since: lead.waiting_since })
    }
  }

  Merged { groups, group_of }
}

fn nearest_group(groups: [Group], started_with: Map<Text, Size>, lead: Lead) -> Size? {
  for place in lead.places {
    if started_with.get(place) is some(at) and groups[at].places.has(place) { return at }
  }

  none
}
