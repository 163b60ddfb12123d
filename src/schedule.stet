// Booking all of the open visits, downstream first and then by waiting time.
import ./booking { Booking, Fleet, Outcome, Site }
import ./calendar { Calendar }
import ./hours { Minute }
import ./roster { Roster }
import ./survey
import ./town { Closure }

const notice_minutes = 30

// The earliest start for a new booking: the first quarter hour that gives its crew enough notice.
pub fn first_new_start(now: Minute) -> Minute { (now + notice_minutes).floor_div(15) * 15 + 15 }

// Each key is one of the manholes, and its turn is its position.
pub spec fn is_numbered(turn_of: Map<Text, Size>, manholes: [Text]) -> Bool {
  every at, entry in turn_of.entry_list() { entry.value == at and manholes.has(entry.key) }
}

// Gives each visit its turn. `oldest_first` has their manholes, and `next_below` leads from one to
// the nearest other one downstream. A visit that holds up an older one goes just ahead of that one.
pub fn turns(oldest_first: [Text], next_below: Map<Text, Text>) -> Map<Text, Size> {
  proved require every _, next in next_below { oldest_first.has(next) }
  claim is_numbered(result, oldest_first)

  var turn_of = Map<Text, Size>()
  for manhole in oldest_first {
    var chain = List<Text>(), next: Text? = manhole
    while next is some(id) and not turn_of.has(id) {
      invariant every each in chain { oldest_first.has(each) }
      invariant if next is some(each) { oldest_first.has(each) }

      chain.push(id)
      next = next_below.get(id)
    }

    for id in reverse chain {
      if not turn_of.has(id) { turn_of[id] = turn_of.size }
    }
  }

  turn_of
}

// A visit to book. `below` is the position of the nearest task downstream, and `held` is the
// booking that it has so far.
pub data Task { site: Site, below: Size?, held: Booking? }

// Following `below` from `upper` leads to `lower`.
pub spec fn is_below(tasks: [Task], lower: Int, upper: Int) -> Bool {
  claim if result { 0 <= lower < upper }
  decreases max(upper, 0)

  next = tasks.get(upper)?.below else return false
  next < upper and (next == lower or is_below(tasks, lower, next))
}

// A booking has time to spare only if the task already held it, and it's too near to be made again.
spec fn is_justified(
  outcome: Outcome,
  task: Task,
  fleet: Fleet,
  closures: [Closure],
  now: Minute,
) -> Bool {
  match outcome {
    :booked(made) => booking.is_sound(made, task.site, fleet, closures)
      and (made.minutes() == task.site.manhole.work_minutes
        or (task.held == some(made) and made.span.start < first_new_start(now)))
    :waiting(_) => not survey.is_bookable(task.site, fleet)
  }
}

// The calendar holds the outcome's booking, if it has one.
spec fn is_entered(outcome: Outcome?, calendar: Calendar) -> Bool {
  if outcome is some(:booked(made)) { calendar.holds(made) } else { true }
}

spec fn clash(a: Outcome?, b: Outcome?) -> Bool {
  a is some(:booked(first)) and b is some(:booked(second)) and booking.clash(first, second)
}

pub spec fn ends_by(outcome: Outcome?, time: Int) -> Bool {
  if outcome is some(:booked(made)) { made.span.end <= time } else { true }
}

// Books the tasks in order, each as early as it can be. A task comes after those downstream of it.
pub fn plan(tasks: [Task], edit roster: Roster, now: Minute) -> List<Outcome> {
  claim result.size == tasks.size
  claim every i, task in tasks {
    if task.below is some(below) { below < i }
  }

  claim every i in 0..tasks.size {
    is_justified(result[i], tasks[i], roster.fleet, roster.closures, now)
  }

  claim every i in 0..tasks.size {
    every j in 0..i { not clash(result[i], result[j]) }
  }

  // Unless its crew has already set out, a visit starts after all those downstream have ended.
  claim every i in 0..tasks.size {
    every j in 0..i {
      if is_below(tasks, j, i) and result[i] is :booked(upper) and upper.span.start > now {
        ends_by(result[j], upper.span.start)
      }
    }
  }

  var calendar = Calendar()
  settled = settle(tasks, edit roster, now, edit calendar)

  // `done_by` has the time when a task, and all those downstream of it, will have ended.
  var outcomes = List<Outcome>(), done_by = List<Minute>()
  for at, task in tasks {
    invariant outcomes.size == at and done_by.size == at
    invariant every i in 0..at {
      if settled[i] is some(outcome) { outcomes[i] == outcome }
    }

    invariant every i in 0..at { is_entered(outcomes[i], calendar) }
    invariant every i in 0..tasks.size { is_entered(settled[i], calendar) }
    invariant every i in at..tasks.size {
      every j in 0..at { not clash(settled[i], outcomes[j]) }
    }

    invariant every i in 0..at {
      every j in 0..=i {
        if j == i or is_below(tasks, j, i) { ends_by(outcomes[j], done_by[i]) }
      }
    }

    ready = if task.below is some(below) { done_by[below] } else { first_new_start(now) }
    outcome = settled[at] else calendar.book(task.site, edit roster, ready)
    done_by.push(if outcome is :booked(made) { max(ready, made.span.end) } else { ready })
    outcomes.push(outcome)
  }

  outcomes
}

// Decides the tasks that get no new booking, since they keep their own or can't have any. A booking
// that's too near to be made again is kept, or it would be put off at every change. But until its
// crew has set out, it gives way to a visit downstream.
fn settle(
  tasks: [Task],
  edit roster: Roster,
  now: Minute,
  edit calendar: Calendar,
) -> List<Outcome?> {
  claim result.size == tasks.size
  claim every i in 0..tasks.size {
    if result[i] is some(outcome) {
      is_justified(outcome, tasks[i], roster.fleet, roster.closures, now)
    }
  }

  claim every i in 0..tasks.size { is_entered(result[i], calendar) }
  claim every i in 0..tasks.size {
    every j in 0..i { not clash(result[i], result[j]) }
  }

  claim every i in 0..tasks.size {
    every j in 0..i {
      if is_below(tasks, j, i) and result[i] is some(:booked(upper)) and upper.span.start > now {
        result[j] is not none and ends_by(result[j], upper.span.start)
      }
    }
  }

  // `busy_until` is like `done_by`, but a new booking counts only as far as its earliest start.
  var settled = List<Outcome?>(), busy_until = List<Minute>()
  new_start = first_new_start(now)
  for at, task in tasks {
    invariant settled.size == at and busy_until.size == at
    invariant every i in 0..at { is_entered(settled[i], calendar) }
    invariant every i in 0..at {
      every j in 0..=i {
        if j == i or is_below(tasks, j, i) {
          ends_by(settled[j], busy_until[i])
            and (settled[j] is not none or new_start <= busy_until[i])
        }
      }
    }

    invariant every i in 0..at {
      every j in 0..i {
        if is_below(tasks, j, i) and settled[i] is some(:booked(upper)) and upper.span.start > now {
          settled[j] is not none and ends_by(settled[j], upper.span.start)
        }
      }
    }

    ready = if task.below is some(below) { busy_until[below] } else { now }
    if task.held is some(held)
        and (held.has_begun(now) or ready <= held.span.start < new_start)
        and calendar.keep(held, task.site, roster) {
      settled.push(some(:booked(held)))
      busy_until.push(max(ready, held.span.end))
    } else if survey.obstacle(task.site, edit roster) is some(obstacle) {
      settled.push(some(:waiting(obstacle)))
      busy_until.push(ready)
    } else {
      settled.push(none)
      busy_until.push(max(ready, new_start))
    }
  }

  settled
}
