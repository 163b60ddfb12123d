// Brings the visits into line with the open complaints. Every change that could alter the plan ends
// by calling `replan`, which works it out afresh from the stored facts.
part proofs/planning

import server/saved_state { Tx }
import ./book { Complaint, Visit, VisitStatus }
import ./booking { Booking, Outcome }
import ./hours { Minute }
import ./local_time
import ./pipes { PipeMap }
import ./roster { Roster }
import ./schedule { Task }
import ./state { closes_none, State }
import ./survey
import ./tracing { Lead, Path }

// The complaints that one visit is to deal with.
data Caseload { complaints: List<Text>, waiting_since: Moment }

// If `lower` is downstream of `upper`, work at `upper` starts after the work at `lower` has ended,
// unless its crew has already set out.
pub spec fn is_in_order(
  map: PipeMap,
  upper: Text,
  above: Outcome,
  lower: Text,
  below: Outcome,
  now: Int,
  steps: Int,
) -> Bool {
  :booked(later) = above else return true
  :booked(sooner) = below else return true
  later.span.start <= now
    or sooner.span.end <= later.span.start
    or not pipes.drains(map, upper, lower, steps)
}

// Every two open visits are in order.
pub spec fn is_downstream_first(state: State, now: Int) -> Bool {
  every a: Text {
    every b: Text {
      if state.visits.row(a) is some(upper)
          and upper.status is :open(above)
          and state.visits.row(b) is some(lower)
          and lower.status is :open(below) {
        every steps: Size {
          is_in_order(state.manholes, upper.manhole, above, lower.manhole, below, now, steps)
        }
      }
    }
  }
}

pub fn replan(edit state: State, edit tx: Tx) {
  claim is_downstream_first(state, local_time.minute_of(tx.now))
  claim closes_none(old state, state)

  (now, earlier) = (local_time.minute_of(tx.now), state.open_visits())
  var roster = Roster(state.fleet(), state.closures.all().values())
  held = held_bookings(state, roster, earlier, tx.now)
  caseloads = find_caseloads(state, edit roster, begun_visits(earlier, held, now))
  var planned = Map<Text, Visit>()
  outcomes = book_all(state, edit roster, caseloads, held, now)
  for (manhole, outcome) in outcomes {
    invariant every _, visit in planned {
      any each in outcomes { each.0 == visit.manhole and visit.status == :open(each.1) }
    }

    Caseload { complaints, waiting_since } =
      caseloads.get(manhole) else panic("only a caseload is booked")
    id = state.visits.find(it => it.open_at, manhole)?.0 else tx.new_id()
    planned[id] = Visit { manhole, complaints, waiting_since, status: :open(outcome) }
  }

  save(edit state, earlier, planned)
}

// The open visits' bookings that could be kept, by manhole. One that's about to be dropped is left
// out, so that it doesn't keep its complaints from being merged.
fn held_bookings(
  state: State,
  roster: Roster,
  open: [(Text, Visit)],
  now: Moment,
) -> Map<Text, Booking> {
  var held = Map<Text, Booking>()
  for (_, visit) in open {
    held[visit.manhole] = held_booking(state, roster, visit, now) else continue
  }

  held
}

// A booking that has ended stands until it's missed, whatever the town is like now. Any other gives
// up a team that it no longer needs, and has to suit the town.
fn held_booking(state: State, roster: Roster, visit: Visit, now: Moment) -> Booking? {
  made = try visit.booking()
  if visit.is_missed(now) { return none }
  if made.has_ended(local_time.minute_of(now)) { return made }

  site = state.site(visit.manhole)
  needed = if site.road.needs_traffic_help { made } else { made.without_team() }
  if needed.suits(site, roster.fleet, roster.closures) { needed } else { none }
}

// The manhole of each visit whose crew has set out on a booking that's held, by the visit's id.
fn begun_visits(open: [(Text, Visit)], held: Map<Text, Booking>, now: Minute) -> Map<Text, Text> {
  Map<Text, Text>.of_pairs(open.filter_map(((id, visit)) => {
    if (try held.get(visit.manhole)).has_begun(now) { some((id, visit.manhole)) } else { none }
  }))
}

// Merges the open complaints, and returns them by the manhole to visit. Those of a visit that has
// begun stay at its manhole, so that merging doesn't call it off.
fn find_caseloads(
  state: State,
  edit roster: Roster,
  begun: Map<Text, Text>,
) -> Map<Text, Caseload> {
  leads = state.open_complaints().map(((id, complaint)) => {
    if complaint.visit is some(visit)
        and begun.get(visit) is some(manhole)
        and complaint.trail.suspects.has(manhole) {
      (id, Lead { places: [manhole], waiting_since: complaint.waiting_since })
    } else {
      (id, lead(state, edit roster, complaint))
    }
  })

  merged = tracing.merge(leads.map(pair => pair.1))
  var caseloads = Map<Text, Caseload>()
  for at, (id, _) in leads {
    group = merged.groups[merged.group_of[at]]
    empty = Caseload { complaints: [], waiting_since: group.waiting_since }
    caseloads.get_or_insert(group.manhole(), empty).complaints.push(id)
  }

  caseloads
}

// A complaint isn't sent to another manhole where it would wait for ever, unless there's nowhere
// else to look.
fn lead(state: State, edit roster: Roster, complaint: Complaint) -> Lead {
  suspects = complaint.trail.suspects
  places = suspects.filter(
    id => id == complaint.manhole or survey.is_workable(state.site(id), edit roster)
  )
  Lead { places: Path.of(places) else [suspects[0]], waiting_since: complaint.waiting_since }
}

// The caseloads' manholes, oldest first. A visit that has begun or can't be booked comes last,
// since nothing downstream holds it up, and so it has no place in the queue to lend.
fn queue(
  state: State,
  edit roster: Roster,
  caseloads: Map<Text, Caseload>,
  held: Map<Text, Booking>,
  now: Minute,
) -> List<Text> {
  places = caseloads.map((manhole, caseload) => {
    comes_last = (held.get(manhole) is some(made) and made.has_begun(now))
      or survey.obstacle(state.site(manhole), edit roster) is not none
    (comes_last, caseload.waiting_since, manhole)
  })

  places.sorted().map(place => place.2)
}

// Returns each caseload's manhole, with its booking or the reason that it has none.
fn book_all(
  state: State,
  edit roster: Roster,
  caseloads: Map<Text, Caseload>,
  held: Map<Text, Booking>,
  now: Minute,
) -> List<(Text, Outcome)> {
  claim every upper in result {
    every lower in result {
      every steps: Size {
        is_in_order(state.manholes, upper.0, upper.1, lower.0, lower.1, now, steps)
      }
    }
  }

  // Work that has ended only waits for its report. It takes no unit, and holds up nothing.
  ended = held.filter((manhole, made) => made.has_ended(now) and caseloads.has(manhole))
  oldest_first =
    queue(state, edit roster, caseloads, held, now).filter(manhole => not ended.has(manhole))
  next_below = pipes.links_downstream(state, oldest_first)
  turn_of = schedule.turns(oldest_first, next_below)
  tasks = turn_of.map((manhole, _) => Task {
    site: state.site(manhole),
    below: next_below.get(manhole)
      .map(id => turn_of.get(id) else panic("each caseload has a turn")),
    held: held.get(manhole),
  })

  outcomes = schedule.plan(tasks, edit roster, now)
  spec order = turn_of.keys()
  prove is_linked(order, next_below, tasks)
  prove every i in 0..order.size {
    every j in 0..order.size {
      every steps: Size {
        if pipes.drains(state.manholes, order[i], order[j], steps) {
          schedule.is_below(tasks, j, i)
        }
      }
    }
  } by {
    tasks_follow_map(state.manholes, order, next_below, tasks, i, j, steps)
  }

  turn_of.map((manhole, turn) => (manhole, outcomes[turn]))
    + ended.map((manhole, made) => (manhole, Outcome.booked(made)))
}

// Writes only the rows that differ.
fn save(edit state: State, earlier: [(Text, Visit)], planned: Map<Text, Visit>) {
  proved require every id: Text {
    if state.visits.row(id) is some(visit) and visit.status is :open(_) {
      earlier.any(each => each.0 == id)
    }
  }

  // No visit stays open but those that were planned.
  claim every id: Text {
    if state.visits.row(id) is some(visit) and visit.status is :open(_) {
      planned.get(id) == some(visit)
    }
  }

  claim identical(state.manholes, old state.manholes)
  claim closes_none(old state, state)

  var visit_of = Map<Text, Text>()  // by complaint
  for id, visit in planned {
    invariant every key: Text {
      state.visits.row(key)
        == if planned.has(key) and not _rest.has(key) {
          planned.get(key)
        } else {
          (old state).visits.row(key)
        }
    }

    if state.visits.get(id) != some(visit) { state.visits.put(id, visit) }
    for complaint_id in visit.complaints {
      visit_of[complaint_id] = id
      complaint = state.complaint(complaint_id)
      attended = Complaint { ..complaint, waiting_since: visit.waiting_since, visit: id }
      if attended != complaint { state.complaints.put(complaint_id, attended) }
    }
  }

  for at, (id, visit) in earlier {
    invariant every key: Text {
      if state.visits.row(key) is some(row) and row.status is :open(_) {
        planned.get(key) == some(row)
          or (not planned.has(key) and any i in at..earlier.size { earlier[i].0 == key })
      }
    }

    if planned.has(id) { continue }
    state.visits.put(id, Visit { ..visit, status: ending(visit, planned, visit_of) })
  }
}

// A visit that's no longer needed was merged if its open complaints have all joined other ones in a
// single visit. If they were closed, split up or just moved, it was cancelled.
fn ending(visit: Visit, planned: Map<Text, Visit>, visit_of: Map<Text, Text>) -> VisitStatus {
  successors = visit.complaints.filter_map(complaint => visit_of.get(complaint))
  into = successors.first() else return :cancelled
  joined = planned.get(into) else panic("a complaint's visit is planned")
  is_merged = successors.all(id => id == into) and joined.complaints.size > successors.size
  if is_merged { :merged(into) } else { :cancelled }
}
