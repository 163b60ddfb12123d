// Brings the visits into line with the open complaints. Every change that could alter the plan ends
// by calling `replan`, which works it out afresh from the stored facts.
import server/saved_state { Tx }
import ./book { Complaint, Visit, VisitStatus }
import ./state { State }
import ./town { Manhole }
import ./tracing { Lead }

pub fn replan(edit state: State, edit tx: Tx) {
  earlier = state.open_visits()
  planned = trace(state, edit tx)
  save(edit state, earlier, planned)
}

// Returns the visits that the open complaints need, by id. A manhole that already has one keeps it.
fn trace(state: State, edit tx: Tx) -> Map<Text, Visit> {
  complaints = state.complaints.all().to_list()
  merged = tracing.merge(complaints.map(((_, complaint)) => lead(state, complaint)))

  var members = List.filled(merged.groups.size, List<Text>())
  for at, (id, _) in complaints { members[merged.group_of[at]].push(id) }

  var planned = Map<Text, Visit>()
  for at, group in merged.groups {
    manhole = group.manhole()
    id = state.visits.find(it => it.open_at, manhole)?.0 else tx.new_id()
    planned[id] = Visit {
      manhole,
      complaints: members[at],
      waiting_since: group.waiting_since,
      status: :open,
    }
  }

  planned
}

// A complaint isn't merged at a manhole that no robot fits, where it would wait for ever.
fn lead(state: State, complaint: Complaint) -> Lead {
  others = complaint.suspects[1..].filter(id => is_workable(state, state.manhole(id)))
  Lead { places: [complaint.suspects[0]] + others, waiting_since: complaint.waiting_since }
}

// A robot that's out of service counts, so that a breakdown doesn't split the merged visits.
fn is_workable(state: State, manhole: Manhole) -> Bool {
  state.units.all().values().any(unit => unit.kind is :robot(robot) and robot.fits(manhole))
}

// Writes only the rows that differ.
fn save(edit state: State, earlier: [(Text, Visit)], planned: Map<Text, Visit>) {
  var visit_of = Map<Text, Text>()  // by complaint
  for id, visit in planned {
    if state.visits.get(id) != some(visit) { state.visits.put(id, visit) }
    for complaint_id in visit.complaints {
      visit_of[complaint_id] = id
      complaint = state.complaint(complaint_id)
      attended = Complaint { ..complaint, waiting_since: visit.waiting_since, visit: id }
      if attended != complaint { state.complaints.put(complaint_id, attended) }
    }
  }

  for (id, visit) in earlier {
    if planned.has(id) { continue }
    state.visits.put(id, Visit { ..visit, status: ending(visit, planned, visit_of) })
  }
}

// A visit that's no longer needed was merged if its open complaints have all joined other ones in a
// single visit. If they were closed, split up or just moved, it was cancelled.
fn ending(visit: Visit, planned: Map<Text, Visit>, visit_of: Map<Text, Text>) -> VisitStatus {
  successors = visit.complaints.filter_map(complaint => visit_of.get(complaint))
  into = successors.first() else return :cancelled
  joined = planned.get(into) else panic("a complaint's visit is planned")
  is_merged = successors.all(id => id == into) and joined.complaints.size > successors.size
  if is_merged { :merged(into) } else { :cancelled }
}
