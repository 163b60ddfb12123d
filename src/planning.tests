// Generated histories of a small town, judged by the rules in NOTES.md. The checks are written from
// those words, and use none of the planning code.
import random
import time
import server/saved_state
import ./book { Finding }
import ./booking { Site }
import ./complaints
import ./diary { Span }
import ./findings
import ./histories/steps { apply, Closed, drains_through, Few, Lag, new_town, Spot, Step }
import ./hours { Weekday, Window }
import ./plain_schedule
import ./plain_tracing { Blocked, News }
import ./state { office_role }
import ./town { Kind }
import ./wards

// Reads the calendar and the clock in Kerala. Work after midnight belongs to the evening before.
fn is_open_at(open: [Window], moment: Moment) -> Bool {
  local = moment + 5h + 30m
  clock = time.time_of_day(local).ms_since_midnight() / 60_000
  (today, yesterday) = (time.date(local).weekday() - 1, time.date(local - 24h).weekday() - 1)
  open.any(window => window.days.any(day => {
    closes = window.opens + window.length
    (Int(day) == today and window.opens <= clock < closes)
      or (Int(day) == yesterday and clock + 1_440 < closes)
  }))
}

// The unit is in service, and on shift for every minute of the span.
fn kind_at_work(state: State, id: Str, span: Span) -> Kind? {
  unit = try state.units.get(id)
  is_on_shift = if unit.shifts is some(shifts) { is_open_for(shifts, span) } else { true }
  if unit.in_service and is_on_shift { unit.kind } else { none }
}

fn is_open_for(open: [Window], span: Span) -> Bool {
  for minute in span.start..span.end {
    if not is_open_at(open, local_time.moment_of(minute)) { return false }
  }

  true
}

// The booking has time enough for the work at this manhole, and just the units that it needs.
fn can_be_carried_out(state: State, id: Str, mine: Booking) -> Bool {
  Site { manhole, road } = state.site(id)
  taken = [mine.robot, mine.truck, mine.traffic_team else ""]
  is_closed = state.closures.all().values().any(closure => {
    closure.span.start < mine.span.end
      and mine.span.start < closure.span.end
      and match closure.scope {
        :town => true
        :road(closed) => closed == manhole.road
        :unit(closed) => taken.has(closed)
      }
  })

  has_team =
    mine.traffic_team is some(team) and kind_at_work(state, team, mine.span) is some(:traffic_team)
  kind_at_work(state, mine.robot, mine.span) is some(:robot(robot))
    and robot.min_opening_mm <= manhole.opening_mm
    and robot.max_depth_mm >= manhole.depth_mm
    and kind_at_work(state, mine.truck, mine.span) is some(:truck)
    and (if road.needs_traffic_help { has_team } else { mine.traffic_team is none })
    and mine.span.end - mine.span.start >= manhole.work_minutes
    and is_open_for(road.hours, mine.span)
    and not is_closed
}

fn check_bookings(state: State, now: Moment) {
  booked =
    state.open_visits().filter_map(((_, visit)) => some((visit.manhole, try visit.booking())))
  for (id, mine) in booked {
    if now < local_time.moment_of(mine.span.end) { expect can_be_carried_out(state, id, mine) }
    for (other_id, other) in booked {
      if other_id == id or other.span.end <= mine.span.start { continue }
      expect local_time.moment_of(mine.span.start) <= now or not drains_through(state, id, other_id)
      if mine.span.end <= other.span.start { continue }
      expect other.robot != mine.robot and other.truck != mine.truck
      expect other.traffic_team is none or other.traffic_team != mine.traffic_team
    }
  }
}

fn check_complaints(before: State, after: State, news: News) {
  for (id, complaint) in before.open_complaints() {
    was_seen_clear = news.clear.has(complaint.manhole) and news.bears_on(complaint)
    later = after.complaint(id)
    expect (later.closed_by is not none) == was_seen_clear
    if news.corrected is some((moved, manhole)) and moved == id {
      expect later.manhole == manhole and later.waiting_since <= complaint.entered_at
      expect later.entered_manhole == (complaint.entered_manhole else complaint.manhole)
    } else {
      expect later.manhole == complaint.manhole and later.waiting_since <= complaint.waiting_since
      expect later.entered_manhole == complaint.entered_manhole
    }
  }

  for (id, complaint) in after.open_complaints() {
    visit = after.visit(complaint.visit else panic("an open complaint has a visit"))
    expect visit.status is :open(_) and visit.complaints.has(id)
    expect drains_through(after, complaint.manhole, visit.manhole)
    expect visit.complaints.all(
      other => complaint.waiting_since <= after.complaint(other).entered_at
    )
  }

  expect after.open_visits().sum(((_, visit)) => visit.complaints.size)
    == after.open_complaints().size
}

// Each blocked manhole has an open complaint. A report or a correction enters one just for a
// blockage that would otherwise have none, and only those are marked as a blockage's.
fn check_blockages(before: State, after: State, news: News, blocked: Blocked) {
  open = after.open_complaints()
  expect Set<Text>.of(open.map(((_, each)) => "{each.manhole}")).has_all(Set.of(blocked.keys()))

  is_untyped = news.finding is not none or news.corrected is not none
  for (id, complaint) in open {
    expect complaint.is_of_blockage == (before.complaints.get(id)?.is_of_blockage else is_untyped)
  }

  if not is_untyped { return }
  added = open.filter(((id, _)) => not before.complaints.has(id))
  expect added.map(((_, each)) => "{each.manhole}") == needing_complaint(before, news, blocked)
}

// The manhole that a report is about, or that a correction takes a complaint from, if it's blocked
// and has no other complaint.
fn needing_complaint(before: State, news: News, blocked: Blocked) -> List<Text> {
  manhole = match (news.finding, news.corrected) {
    (some((visited, _)), _) => visited
    (_, some((moved, _))) => "{before.complaint(moved).manhole}"
    else => return []
  }

  has_another = before.open_complaints()
    .any(((id, each)) => { each.manhole == manhole and news.corrected?.0 != id })

  if blocked.has(manhole) and not has_another { [manhole] } else { [] }
}

// The bookings from before the change that have ended or could still be carried out, by manhole.
// Until one has ended, it gives up a team that it no longer needs.
fn standing(before: State, after: State, now: Moment) -> Map<Text, Booking> {
  Map.of_pairs(before.open_visits().filter_map(((id, visit)) => {
    var earlier = try visit.booking()
    end = local_time.moment_of(earlier.span.end)
    if after.visit(id).status is :done(_, _) or end + 12h <= now { return none }
    if now < end {
      if not after.site(visit.manhole).road.needs_traffic_help { earlier.traffic_team = none }
      if not can_be_carried_out(after, visit.manhole, earlier) { return none }
    }

    some(("{visit.manhole}", earlier))
  }))
}

// Compares the plan with the plain versions.
fn check_plan(before: State, after: State, news: News, blocked: Blocked, now: Moment) {
  held = standing(before, after, now)
  under_way = held.filter((_, each) => local_time.moment_of(each.span.start) <= now).keys()
  plain_tracing.check_trails(before, after, news, blocked)
  plain_tracing.check_merging(before, after, news, under_way)
  plain_schedule.check(after, held, local_time.minute_of(now))
  plain_schedule.check_nobody_is_stranded(after, local_time.minute_of(now))
  wards.check_outlooks(after)
}

// The visits after a change that has no news, by id.
fn replanned(take state: State, now: Moment) -> List<(Text, Visit)> {
  var tx = saved_state.fake_tx("office", now, office_role)
  replan(edit state, edit tx)
  state.open_visits()
}

// A visit that can't be booked, or whose crew has set out, isn't in the queue. So however long it
// has waited, nobody's booking is any different.
fn check_nobody_jumps_queue(state: State, now: Moment) {
  var aged = copy state
  for (_, visit) in state.open_visits() {
    if visit.booking() is some(made) and local_time.moment_of(made.span.start) > now { continue }
    for id in visit.complaints {
      expect aged.complaints.update(id, it => it.waiting_since = Moment.epoch())
    }
  }

  expect replanned(aged, now).map(pair => pair.1.status)
    == state.open_visits().map(pair => pair.1.status)
}

// Without news, the complaints are still merged as they were once the next crew has set out.
fn check_merging_lasts(state: State, now: Moment) {
  open = state.open_visits()
  starts = open.filter_map(((_, visit)) => local_time.moment_of((try visit.booking()).span.start))
  later = starts.filter(start => start > now).min() else return
  if open.any(((_, visit)) => visit.missed_at() is some(deadline) and deadline <= later) { return }
  expect replanned(copy state, later).map(((id, visit)) => (id, visit.complaints.sorted()))
    == open.map(((id, visit)) => (id, visit.complaints.sorted()))
}

// Without the closures, the same complaints would have the same visits and waiting times, and the
// same visits would be waiting, for the same reasons.
fn check_closures_only_delay(state: State, now: Moment) {
  var reopened = copy state
  reopened.closures.clear()
  without = replanned(reopened, now)
  expect without.size == state.open_visits().size
  for (id, visit) in without {
    actual = state.visit(id)
    expect Visit { ..visit, status: actual.status } == actual
    expect visit.status == actual.status
      or (visit.booking() is not none and actual.booking() is not none)
  }
}

fn next_end(state: State, now: Moment) -> Moment? {
  ends = state.open_visits().filter_map(((_, visit)) => visit.booking()?.span.end)
  ends.map(end => local_time.moment_of(end)).filter(end => end > now).min()
}

fn run_history(steps: [Step]) {
  var state = new_town(), now = time.parse("2027-03-01T09:00:00Z") else panic("that's a time")
  var blocked: Blocked = Map()
  for step in steps {
    now += match step {
      :pass_minutes(minutes) => 1m * Int(minutes)
      :pass_hours(count) => 1h * count
      :pass_end(seconds) => (next_end(state, now) else now) - now + 1s * seconds
      else => 700ms
    }

    var tx = saved_state.fake_tx("office", now, office_role)
    before = copy state
    news = apply(edit state, edit tx, step)
    told = news else News {}
    if told.finding is some((manhole, finding)) { blocked[manhole] = finding }
    blocked.retain((manhole, _) => not told.clear.has(manhole))

    check_bookings(state, now)
    check_complaints(before, state, told)
    check_blockages(before, state, told, blocked)

    // Time has passed, so the plan is up to date only if the step did something.
    if news is not none {
      check_plan(before, state, told, blocked, now)
      check_nobody_jumps_queue(state, now)
      check_merging_lasts(state, now)
      check_closures_only_delay(state, now)
    }

    saved_state.run_rules(before, state, edit tx)
    expect tx.broken_rule is none
  }
}

test "no history breaks a rule" (first: List<Spot>, steps: List<Step>) {
  run_history(first.first_items(6).map(spot => Step.complain(spot)) + steps)
}

test "no long history breaks a rule" (seed: u64) {
  set_time_limit(120s)
  var rng = random.new(seed)
  run_history(List.filled_by(60, _ => match rng.below(12) {
    0..=3 => Step.complain(rng.below(20))
    4 | 5 => :report(rng.below(6), Finding.all[rng.below(4)], none, none)
    6 => :pass_minutes(u8(rng.below(120)))
    7 => :pass_hours(rng.below(24))
    8 => :see_clear(rng.below(20), none)
    9 => :set_service(rng.below(6), rng.below(3) > 0)
    10 => :measure(rng.below(20), rng.below(2) == 0, rng.below(2) == 0)
    else => :reroute(rng.below(20), rng.below(20))
  }))
}

// The office changes the town under a crew that has just set out, which a history that's drawn from
// all of the steps seldom does.
test "no change to the town breaks a rule" (seed: u64) {
  set_time_limit(120s)
  var rng = random.new(seed), steps = List<Step>()
  for _ in 0..10 {
    for _ in 0..rng.below(3) { steps.push(:complain(rng.below(10))) }
    steps.push(if rng.below(4) == 0 { :pass_hours(rng.below(24)) } else { :pass_minutes(50) })
    steps.push(drawn_change(edit rng))
    if rng.below(2) == 0 {
      steps.push(:report(rng.below(6), Finding.all[rng.below(4)], rng.below(10), none))
    }
  }

  run_history(steps)
}

test "no change to the town after a visit has ended breaks a rule" (seed: u64) {
  set_time_limit(120s)
  var rng = random.new(seed), steps = List<Step>()
  for _ in 0..6 {
    steps.extend([:complain(rng.below(10)), :pass_end(0), :complain(rng.below(10))])
    for _ in 0..2 { steps.push(drawn_change(edit rng)) }
    steps.push(match rng.below(4) {
      0 => :pass_hours(rng.below(24))
      1 => :reroute(rng.below(10), rng.below(10))
      else => :report(rng.below(6), Finding.all[rng.below(4)], rng.below(10), none)
    })
  }

  run_history(steps)
}

// Jobs get easier around their start, and the town then changes again while they have time to
// spare.
test "no easier job breaks a rule" (seed: u64) {
  set_time_limit(120s)
  var rng = random.new(seed), steps = List<Step>()
  for _ in 0..5 {
    spot = 1 + rng.below(9)
    steps.extend([:set_traffic_help(is_highway: false, is_needed: true), :complain(spot)])
    steps.extend([:report_at(spot, :still_blocked), :pass_minutes(u8(rng.below(70)))])
    for _ in 0..2 {
      steps.push(match rng.below(3) {
        0 => :set_traffic_help(rng.below(4) == 0, is_needed: false)
        1 => :set_work(spot, 15 + rng.below(60))
        else => :complain(rng.below(10))
      })
    }

    steps.push(if rng.below(2) == 0 { drawn_closure(edit rng) } else { drawn_change(edit rng) })
  }

  run_history(steps)
}

fn drawn_change(edit rng: random.Rng) -> Step {
  (spot, unit) = (rng.below(10), rng.below(6))
  (first, second) = (rng.below(2) == 0, rng.below(2) == 0)
  match rng.below(14) {
    0 => :set_service(unit, first)
    1 => :set_kind(unit, rng.below(6))
    2 => :resize(unit % 2, first, second)
    3 => :remove_unit(unit)
    4 => :set_traffic_help(first, second)
    5 => :set_hours(first, copy Weekday.all[rng.below(7)..], rng.below(24), rng.below(24))
    6 => :measure(spot, first, second)
    7 => :move(spot, first, second)
    8 => :extend_hours(first, rng.below(24))
    9 | 10 => drawn_shift(edit rng, unit)
    11 | 12 => drawn_closure(edit rng)
    else => :set_work(spot, 15 + rng.below(706))
  }
}

fn drawn_shift(edit rng: random.Rng, unit: Few) -> Step {
  match rng.below(6) {
    0 => :clear_shifts(unit)
    1 => :extend_shift(unit, rng.below(24))
    else =>
      :set_shift(unit, Weekday.all.filter(_ => rng.below(4) > 0), rng.below(24), rng.below(24))
  }
}

fn drawn_closure(edit rng: random.Rng) -> Step {
  what: Closed = match rng.below(5) {
    0 => return :reopen(rng.below(6))
    1 => :town
    2 => :road(rng.below(2) == 0)
    else => :unit(rng.below(6))
  }

  // Half of them are short and near, so that they meet work that's under way.
  if rng.below(2) == 0 {
    return :close(rng.below(6), what, rng.below(240) - 60, 1 + rng.below(120))
  }

  :close(rng.below(6), what, rng.below(3_600) - 600, 1 + rng.below(6_000))
}

fn drawn_blockage(edit rng: random.Rng) -> Finding {
  if rng.below(2) == 0 { :still_blocked } else { :blocked_downstream }
}

// Most of the units have shifts, so that they share only parts of the day, or none.
test "no mix of shifts and closures breaks a rule" (seed: u64) {
  set_time_limit(120s)
  var rng = random.new(seed)
  var steps = List.filled_by(6, unit => drawn_shift(edit rng, unit))
  for _ in 0..8 {
    spot = rng.below(12)
    steps.push(:complain(spot))
    if rng.below(2) == 0 { steps.push(:report_at(spot, :still_blocked)) }
    steps.push(match rng.below(4) {
      0 => :pass_hours(rng.below(24))
      1 => drawn_change(edit rng)
      else => drawn_shift(edit rng, rng.below(6))
    })

    steps.push(drawn_closure(edit rng))
  }

  run_history(steps)
}

// Streets overflow again between the end of a visit and its report.
test "no late report breaks a rule" (seed: u64) {
  set_time_limit(120s)
  var rng = random.new(seed), steps = List<Step>()
  for _ in 0..6 {
    steps.extend([:complain(rng.below(7)), :pass_end(rng.below(2))])
    for _ in 0..rng.below(4) { steps.push(:complain(rng.below(7))) }
    lag: Lag? = if rng.below(2) == 0 { none } else { Lag.seconds(rng.below(4)) }
    if rng.below(3) == 0 { steps.push(:see_clear(rng.below(7), lag)) }
    steps.push(:report(rng.below(6), Finding.all[rng.below(4)], rng.below(7), lag))
  }

  run_history(steps)
}

// A blockage is reported, and then a crew says that it saw that manhole clear at about that time.
test "no stale report breaks a rule" (seed: u64) {
  set_time_limit(120s)
  var rng = random.new(seed), steps = List<Step>()
  for _ in 0..4 {
    (spot, lag) = (rng.below(7), Lag.seconds(rng.below(5)))
    steps.extend([:complain(spot), :complain(rng.below(7))])
    steps.push(:report_at(spot, drawn_blockage(edit rng)))
    steps.push(:report(rng.below(6), Finding.all[rng.below(4)], spot, lag))
    steps.push(:see_clear(spot, lag))
  }

  run_history(steps)
}

// Complaints are corrected before, during and after their visits, and reports follow.
test "no correction breaks a rule" (seed: u64) {
  set_time_limit(120s)
  var rng = random.new(seed), steps = List<Step>()
  for entered in 1..=8 {
    spot = rng.below(9)
    steps.push(:complain(spot))
    if rng.below(3) > 0 { steps.push(:report_at(spot, drawn_blockage(edit rng))) }
    steps.push(match rng.below(4) {
      0 => :pass_minutes(50)
      1 => :pass_end(rng.below(2))
      2 => :see_clear(rng.below(9), Lag.seconds(rng.below(4)))
      else => drawn_change(edit rng)
    })

    for _ in 0..2 { steps.push(:correct(rng.below(entered), rng.below(9))) }
    if rng.below(2) == 0 {
      steps.push(:report(rng.below(6), Finding.all[rng.below(4)], rng.below(9), none))
    }
  }

  run_history(steps)
}

// Most drawn complaints merge into a visit or two. Here each is found blocked where it is, so that
// many visits compete for one truck, while some can't be booked and others are under way.
test "no crowded queue breaks a rule" (seed: u64) {
  set_time_limit(120s)
  var rng = random.new(seed), steps: List<Step> = [:remove_unit(3)]
  for _ in 0..10 {
    spot = 1 + rng.below(12)
    if rng.below(3) == 0 { steps.push(:measure(spot, is_narrow: true, is_deep: true)) }
    steps.extend([
      :complain(spot),
      :report_at(spot, :still_blocked),
      :pass_minutes(u8(rng.below(60))),
    ])
  }

  run_history(steps)
}

test "a blockage gets a complaint only if there's room, once its report has closed its own" {
  var state = new_town(), tx = saved_state.fake_tx("office", Moment.epoch(), office_role)
  for manhole in ["m3"] + List<Text>.filled(999, "m4") {
    trail = tracing.Trail { suspects: state.path_from(manhole, 10) }
    _ = complaints.add(edit state, edit tx, "office", manhole, "", trail)
  }

  replan(edit state, edit tx)
  (before, makes_room) = (copy state, each(false, true))
  also_clear: Spot? = if makes_room { 3 } else { none }
  finding = each(Finding.still_blocked, Finding.blocked_downstream)
  expect apply(edit state, edit tx, :report(0, finding, also_clear, none)) is not none
  expect state.open_complaints().size == 1_000 and state.has_open_complaint_at("m1") == makes_room
  saved_state.run_rules(before, state, edit tx)
  expect tx.broken_rule is none
}

test "a blockage's only complaint is corrected only if there's room for another in its place" {
  var state = new_town(), tx = saved_state.fake_tx("office", Moment.epoch(), office_role)
  id = complaints.enter(edit state, edit tx, "m3", "")
  finding = each(Finding.still_blocked, Finding.blocked_downstream)
  expect apply(edit state, edit tx, :report_at(3, finding)) is not none
  others = each(998, 999)
  for _ in 0..others {
    _ = complaints.add(edit state, edit tx, "office", "m4", "", tracing.Trail { suspects: ["m4"] })
  }

  replan(edit state, edit tx)
  before = copy state
  complaints.move_to(edit state, edit tx, id, "m5")
  saved_state.run_rules(before, state, edit tx)
  expect state.has_open_complaint_at("m3")
  expect tx.broken_rule.map(rule => "{rule}")
    == if others == 998 { none } else { some("Too many complaints are open.") }
}

// A manhole overflows while it, or one below it, is blocked. The crews see only where they're sent.
test "truthful crews close every complaint" (blocked_spots: List<Spot>, spots: List<Spot>) {
  var state = new_town(), tx = saved_state.fake_tx("office", Moment.epoch(), office_role)
  var blocked = Set.of(blocked_spots.map(spot => "m{spot}"))
  for spot in spots { _ = complaints.enter(edit state, edit tx, "m{spot}", "") }
  for _ in 0..200 {
    open = state.open_visits()
    (id, visit) = open.min_by(((_, each)) => each.booking()?.span.start else 0) else break
    finding: Finding = if blocked.any(
      at => at != visit.manhole and drains_through(state, visit.manhole, at)
    ) {
      :blocked_downstream
    } else if blocked.swap_remove(visit.manhole) {
      :cleared
    } else {
      :no_blockage
    }

    _ = findings.report_visit(edit state, edit tx, id, finding, [], none, "")
  }

  expect state.open_complaints().is_empty()
}
