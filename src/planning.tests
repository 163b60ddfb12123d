// Drawn histories of a small town. The steps that they take, and the checks that follow each one,
// are in histories/.
import random
import time
import server/saved_state
import ./book { Finding }
import ./histories/checks
import ./histories/steps { apply, Closed, Few, Lag, new_town, Spot, Step }
import ./histories/what_ifs
import ./hours { Weekday }
import ./plain_tracing { Blocked, News }
import ./state { office_role }

fn run_history(steps: [Step]) {
  var state = new_town(), now = time.parse("2027-03-01T09:00:00Z") else panic("that's a time")
  var blocked: Blocked = Map()
  for step in steps {
    now += match step {
      :pass_minutes(minutes) => 1m * Int(minutes)
      :pass_hours(count) => 1h * count
      :pass_end(seconds) => (next_end(state, now) else now) - now + 1s * seconds
      else => 700ms
    }

    var tx = saved_state.fake_tx("office", now, office_role)
    before = copy state
    news = apply(edit state, edit tx, step)
    told = news else News {}
    if told.finding is some((manhole, finding)) { blocked[manhole] = finding }
    blocked.retain((manhole, _) => not told.clear.has(manhole))

    checks.check_bookings(state, now)
    checks.check_complaints(before, state, told)
    checks.check_blockages(before, state, told, blocked)

    // Time has passed, so the plan is up to date only if the step did something.
    if news is not none {
      checks.check_plan(before, state, told, blocked, now)
      what_ifs.check_nobody_jumps_queue(state, now)
      what_ifs.check_merging_lasts(state, now)
      what_ifs.check_closures_only_delay(state, now)
    }

    saved_state.run_rules(before, state, edit tx)
    expect tx.broken_rule is none
  }
}

fn next_end(state: State, now: Moment) -> Moment? {
  ends = state.open_visits().filter_map(((_, visit)) => visit.booking()?.span.end)
  ends.map(end => local_time.moment_of(end)).filter(end => end > now).min()
}

test "no history breaks a rule" (first: List<Spot>, steps: List<Step>) {
  run_history(first.first_items(6).map(spot => Step.complain(spot)) + steps)
}

test "no long history breaks a rule" (seed: u64) {
  set_time_limit(120s)
  var rng = random.new(seed)
  run_history(List.filled_by(60, _ => match rng.below(12) {
    0..=3 => Step.complain(rng.below(20))
    4 | 5 => :report(rng.below(6), Finding.all[rng.below(4)], none, none)
    6 => :pass_minutes(u8(rng.below(120)))
    7 => :pass_hours(rng.below(24))
    8 => :see_clear(rng.below(20), none)
    9 => :set_service(rng.below(6), rng.below(3) > 0)
    10 => :measure(rng.below(20), rng.below(2) == 0, rng.below(2) == 0)
    else => :reroute(rng.below(20), rng.below(20))
  }))
}

// The office changes the town under a crew that has just set out, which a history that's drawn from
// all of the steps seldom does.
test "no change to the town breaks a rule" (seed: u64) {
  set_time_limit(120s)
  var rng = random.new(seed), steps = List<Step>()
  for _ in 0..10 {
    for _ in 0..rng.below(3) { steps.push(:complain(rng.below(10))) }
    steps.push(if rng.below(4) == 0 { :pass_hours(rng.below(24)) } else { :pass_minutes(50) })
    steps.push(drawn_change(edit rng))
    if rng.below(2) == 0 {
      steps.push(:report(rng.below(6), Finding.all[rng.below(4)], rng.below(10), none))
    }
  }

  run_history(steps)
}

test "no change to the town after a visit has ended breaks a rule" (seed: u64) {
  set_time_limit(120s)
  var rng = random.new(seed), steps = List<Step>()
  for _ in 0..6 {
    steps.extend([:complain(rng.below(10)), :pass_end(0), :complain(rng.below(10))])
    for _ in 0..2 { steps.push(drawn_change(edit rng)) }
    steps.push(match rng.below(4) {
      0 => :pass_hours(rng.below(24))
      1 => :reroute(rng.below(10), rng.below(10))
      else => :report(rng.below(6), Finding.all[rng.below(4)], rng.below(10), none)
    })
  }

  run_history(steps)
}

// Jobs get easier around their start, and the town then changes again while they have time to
// spare.
test "no easier job breaks a rule" (seed: u64) {
  set_time_limit(120s)
  var rng = random.new(seed), steps = List<Step>()
  for _ in 0..5 {
    spot = 1 + rng.below(9)
    steps.extend([:set_traffic_help(is_highway: false, is_needed: true), :complain(spot)])
    steps.extend([:report_at(spot, :still_blocked), :pass_minutes(u8(rng.below(70)))])
    for _ in 0..2 {
      steps.push(match rng.below(3) {
        0 => :set_traffic_help(rng.below(4) == 0, is_needed: false)
        1 => :set_work(spot, 15 + rng.below(60))
        else => :complain(rng.below(10))
      })
    }

    steps.push(if rng.below(2) == 0 { drawn_closure(edit rng) } else { drawn_change(edit rng) })
  }

  run_history(steps)
}

// Most of the units have shifts, so that they share only parts of the day, or none.
test "no mix of shifts and closures breaks a rule" (seed: u64) {
  set_time_limit(120s)
  var rng = random.new(seed)
  var steps = List.filled_by(6, unit => drawn_shift(edit rng, unit))
  for _ in 0..8 {
    spot = rng.below(12)
    steps.push(:complain(spot))
    if rng.below(2) == 0 { steps.push(:report_at(spot, :still_blocked)) }
    steps.push(match rng.below(4) {
      0 => :pass_hours(rng.below(24))
      1 => drawn_change(edit rng)
      else => drawn_shift(edit rng, rng.below(6))
    })

    steps.push(drawn_closure(edit rng))
  }

  run_history(steps)
}

// Streets overflow again between the end of a visit and its report.
test "no late report breaks a rule" (seed: u64) {
  set_time_limit(120s)
  var rng = random.new(seed), steps = List<Step>()
  for _ in 0..6 {
    steps.extend([:complain(rng.below(7)), :pass_end(rng.below(2))])
    for _ in 0..rng.below(4) { steps.push(:complain(rng.below(7))) }
    lag: Lag? = if rng.below(2) == 0 { none } else { Lag.seconds(rng.below(4)) }
    if rng.below(3) == 0 { steps.push(:see_clear(rng.below(7), lag)) }
    steps.push(:report(rng.below(6), Finding.all[rng.below(4)], rng.below(7), lag))
  }

  run_history(steps)
}

// A blockage is reported, and then a crew says that it saw that manhole clear at about that time.
test "no stale report breaks a rule" (seed: u64) {
  set_time_limit(120s)
  var rng = random.new(seed), steps = List<Step>()
  for _ in 0..4 {
    (spot, lag) = (rng.below(7), Lag.seconds(rng.below(5)))
    steps.extend([:complain(spot), :complain(rng.below(7))])
    steps.push(:report_at(spot, drawn_blockage(edit rng)))
    steps.push(:report(rng.below(6), Finding.all[rng.below(4)], spot, lag))
    steps.push(:see_clear(spot, lag))
  }

  run_history(steps)
}

// Complaints are corrected before, during and after their visits, and reports follow.
test "no correction breaks a rule" (seed: u64) {
  set_time_limit(120s)
  var rng = random.new(seed), steps = List<Step>()
  for entered in 1..=8 {
    spot = rng.below(9)
    steps.push(:complain(spot))
    if rng.below(3) > 0 { steps.push(:report_at(spot, drawn_blockage(edit rng))) }
    steps.push(match rng.below(4) {
      0 => :pass_minutes(50)
      1 => :pass_end(rng.below(2))
      2 => :see_clear(rng.below(9), Lag.seconds(rng.below(4)))
      else => drawn_change(edit rng)
    })

    for _ in 0..2 { steps.push(:correct(rng.below(entered), rng.below(9))) }
    if rng.below(2) == 0 {
      steps.push(:report(rng.below(6), Finding.all[rng.below(4)], rng.below(9), none))
    }
  }

  run_history(steps)
}

// Most drawn complaints merge into a visit or two. Here each is found blocked where it is, so that
// many visits compete for one truck, while some can't be booked and others are under way.
test "no crowded queue breaks a rule" (seed: u64) {
  set_time_limit(120s)
  var rng = random.new(seed), steps: List<Step> = [:remove_unit(3)]
  for _ in 0..10 {
    spot = 1 + rng.below(12)
    if rng.below(3) == 0 { steps.push(:measure(spot, is_narrow: true, is_deep: true)) }
    steps.extend([
      :complain(spot),
      :report_at(spot, :still_blocked),
      :pass_minutes(u8(rng.below(60))),
    ])
  }

  run_history(steps)
}

fn drawn_change(edit rng: random.Rng) -> Step {
  (spot, unit) = (rng.below(10), rng.below(6))
  (first, second) = (rng.below(2) == 0, rng.below(2) == 0)
  match rng.below(14) {
    0 => :set_service(unit, first)
    1 => :set_kind(unit, rng.below(6))
    2 => :resize(unit % 2, first, second)
    3 => :remove_unit(unit)
    4 => :set_traffic_help(first, second)
    5 => :set_hours(first, copy Weekday.all[rng.below(7)..], rng.below(24), rng.below(24))
    6 => :measure(spot, first, second)
    7 => :move(spot, first, second)
    8 => :extend_hours(first, rng.below(24))
    9 | 10 => drawn_shift(edit rng, unit)
    11 | 12 => drawn_closure(edit rng)
    else => :set_work(spot, 15 + rng.below(706))
  }
}

fn drawn_shift(edit rng: random.Rng, unit: Few) -> Step {
  match rng.below(6) {
    0 => :clear_shifts(unit)
    1 => :extend_shift(unit, rng.below(24))
    else =>
      :set_shift(unit, Weekday.all.filter(_ => rng.below(4) > 0), rng.below(24), rng.below(24))
  }
}

fn drawn_closure(edit rng: random.Rng) -> Step {
  what: Closed = match rng.below(5) {
    0 => return :reopen(rng.below(6))
    1 => :town
    2 => :road(rng.below(2) == 0)
    else => :unit(rng.below(6))
  }

  // Half of them are short and near, so that they meet work that's under way.
  if rng.below(2) == 0 {
    return :close(rng.below(6), what, rng.below(240) - 60, 1 + rng.below(120))
  }

  :close(rng.below(6), what, rng.below(3_600) - 600, 1 + rng.below(6_000))
}

fn drawn_blockage(edit rng: random.Rng) -> Finding {
  if rng.below(2) == 0 { :still_blocked } else { :blocked_downstream }
}
