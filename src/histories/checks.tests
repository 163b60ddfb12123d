// What has to hold after each step of a history. These checks are written from the words of
// NOTES.md, and use none of the planning code.
import time
import ../booking { Booking, Site }
import ../diary { Span }
import ../hours { Window }
import ../local_time
import ../plain_schedule
import ../plain_tracing { Blocked, News }
import ../state { State }
import ../town { Kind }
import ../wards
import ./steps { drains_through }

pub fn check_bookings(state: State, now: Moment) {
  booked =
    state.open_visits().filter_map(((_, visit)) => some((visit.manhole, try visit.booking())))
  for (id, mine) in booked {
    if now < local_time.moment_of(mine.span.end) { expect can_be_carried_out(state, id, mine) }
    for (other_id, other) in booked {
      if other_id == id or other.span.end <= mine.span.start { continue }
      expect local_time.moment_of(mine.span.start) <= now or not drains_through(state, id, other_id)
      if mine.span.end <= other.span.start { continue }
      expect other.robot != mine.robot and other.truck != mine.truck
      expect other.traffic_team is none or other.traffic_team != mine.traffic_team
    }
  }
}

pub fn check_complaints(before: State, after: State, news: News) {
  for (id, complaint) in before.open_complaints() {
    was_seen_clear = news.clear.has(complaint.manhole) and news.bears_on(complaint)
    later = after.complaint(id)
    expect (later.closed_by is not none) == was_seen_clear
    if news.corrected is some((moved, manhole)) and moved == id {
      expect later.manhole == manhole and later.waiting_since <= complaint.entered_at
      expect later.entered_manhole == (complaint.entered_manhole else complaint.manhole)
    } else {
      expect later.manhole == complaint.manhole and later.waiting_since <= complaint.waiting_since
      expect later.entered_manhole == complaint.entered_manhole
    }
  }

  for (id, complaint) in after.open_complaints() {
    visit = after.visit(complaint.visit else panic("an open complaint has a visit"))
    expect visit.status is :open(_) and visit.complaints.has(id)
    expect drains_through(after, complaint.manhole, visit.manhole)
    expect visit.complaints.all(
      other => complaint.waiting_since <= after.complaint(other).entered_at
    )
  }

  expect after.open_visits().sum(((_, visit)) => visit.complaints.size)
    == after.open_complaints().size
}

// Each blocked manhole has an open complaint. A report or a correction enters one just for a
// blockage that would otherwise have none, and only those are marked as a blockage's.
pub fn check_blockages(before: State, after: State, news: News, blocked: Blocked) {
  open = after.open_complaints()
  expect Set<Text>.of(open.map(((_, each)) => "{each.manhole}")).has_all(Set.of(blocked.keys()))

  is_untyped = news.finding is not none or news.corrected is not none
  for (id, complaint) in open {
    expect complaint.is_of_blockage == (before.complaints.get(id)?.is_of_blockage else is_untyped)
  }

  if not is_untyped { return }
  added = open.filter(((id, _)) => not before.complaints.has(id))
  expect added.map(((_, each)) => "{each.manhole}") == needing_complaint(before, news, blocked)
}

// The manhole that a report is about, or that a correction takes a complaint from, if it's blocked
// and has no other complaint.
fn needing_complaint(before: State, news: News, blocked: Blocked) -> List<Text> {
  manhole = match (news.finding, news.corrected) {
    (some((visited, _)), _) => visited
    (_, some((moved, _))) => "{before.complaint(moved).manhole}"
    else => return []
  }

  has_another = before.open_complaints()
    .any(((id, each)) => { each.manhole == manhole and news.corrected?.0 != id })

  if blocked.has(manhole) and not has_another { [manhole] } else { [] }
}

// Compares the plan with the plain versions.
pub fn check_plan(before: State, after: State, news: News, blocked: Blocked, now: Moment) {
  held = standing(before, after, now)
  under_way = held.filter((_, each) => local_time.moment_of(each.span.start) <= now).keys()
  plain_tracing.check_trails(before, after, news, blocked)
  plain_tracing.check_merging(before, after, news, under_way)
  plain_schedule.check(after, held, local_time.minute_of(now))
  plain_schedule.check_nobody_is_stranded(after, local_time.minute_of(now))
  wards.check_outlooks(after)
}

// The bookings from before the change that have ended or could still be carried out, by manhole.
// Until one has ended, it gives up a team that it no longer needs.
fn standing(before: State, after: State, now: Moment) -> Map<Text, Booking> {
  Map.of_pairs(before.open_visits().filter_map(((id, visit)) => {
    var earlier = try visit.booking()
    end = local_time.moment_of(earlier.span.end)
    if after.visit(id).status is :done(_, _) or end + 12h <= now { return none }
    if now < end {
      if not after.site(visit.manhole).road.needs_traffic_help { earlier.traffic_team = none }
      if not can_be_carried_out(after, visit.manhole, earlier) { return none }
    }

    some(("{visit.manhole}", earlier))
  }))
}

// The booking has time enough for the work at this manhole, and just the units that it needs.
fn can_be_carried_out(state: State, id: Str, mine: Booking) -> Bool {
  Site { manhole, road } = state.site(id)
  taken = [mine.robot, mine.truck, mine.traffic_team else ""]
  is_closed = state.closures.all().values().any(closure => {
    closure.span.start < mine.span.end
      and mine.span.start < closure.span.end
      and match closure.scope {
        :town => true
        :road(closed) => closed == manhole.road
        :unit(closed) => taken.has(closed)
      }
  })

  has_team =
    mine.traffic_team is some(team) and kind_at_work(state, team, mine.span) is some(:traffic_team)
  kind_at_work(state, mine.robot, mine.span) is some(:robot(robot))
    and robot.min_opening_mm <= manhole.opening_mm
    and robot.max_depth_mm >= manhole.depth_mm
    and kind_at_work(state, mine.truck, mine.span) is some(:truck)
    and (if road.needs_traffic_help { has_team } else { mine.traffic_team is none })
    and mine.span.end - mine.span.start >= manhole.work_minutes
    and is_open_for(road.hours, mine.span)
    and not is_closed
}

// The unit is in service, and on shift for every minute of the span.
fn kind_at_work(state: State, id: Str, span: Span) -> Kind? {
  unit = try state.units.get(id)
  is_on_shift = if unit.shifts is some(shifts) { is_open_for(shifts, span) } else { true }
  if unit.in_service and is_on_shift { unit.kind } else { none }
}

fn is_open_for(open: [Window], span: Span) -> Bool {
  for minute in span.start..span.end {
    if not is_open_at(open, local_time.moment_of(minute)) { return false }
  }

  true
}

// Reads the calendar and the clock in Kerala. Work after midnight belongs to the evening before.
fn is_open_at(open: [Window], moment: Moment) -> Bool {
  local = moment + 5h + 30m
  clock = time.time_of_day(local).ms_since_midnight() / 60_000
  (today, yesterday) = (time.date(local).weekday() - 1, time.date(local - 24h).weekday() - 1)
  open.any(window => window.days.any(day => {
    closes = window.opens + window.length
    (Int(day) == today and window.opens <= clock < closes)
      or (Int(day) == yesterday and clock + 1_440 < closes)
  }))
}
