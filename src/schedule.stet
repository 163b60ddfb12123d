// Booking all of the open visits, downstream first and then by waiting time.
import ./booking { Booking, Calendar, Fleet, Outcome, Site }
import ./hours { Minute }

const notice_minutes = 30

// The earliest start for a new booking: the first quarter hour that gives its crew enough notice.
pub fn first_new_start(now: Minute) -> Minute { (now + notice_minutes).floor_div(15) * 15 + 15 }

// Gives each visit its turn. `oldest_first` has their manholes, and `next_below` leads from one to
// the nearest other one downstream. A visit that holds up an older one goes just ahead of that one.
pub fn turns(oldest_first: [Text], next_below: Map<Text, Text>) -> Map<Text, Size> {
  var turn_of = Map<Text, Size>()
  for manhole in oldest_first {
    var chain = List<Text>(), next: Text? = manhole
    while next is some(id) and not turn_of.has(id) {
      chain.push(id)
      next = next_below.get(id)
    }

    for id in reverse chain { turn_of[id] = turn_of.size }
  }

  turn_of
}

// A visit to book. `below` is the position of the nearest task downstream, and `held` is the
// booking that it has so far.
pub data Task { site: Site, below: Size?, held: Booking? }

// Books the tasks in order, each as early as it can be. A task comes after those downstream of it.
pub fn plan(tasks: [Task], fleet: Fleet, now: Minute) -> List<Outcome> {
  var calendar = Calendar()
  settled = settle(tasks, fleet, now, edit calendar)

  // `done_by` has the time when a task, and all those downstream of it, will have ended.
  var outcomes = List<Outcome>(), done_by = List<Minute>()
  for at, task in tasks {
    ready = if task.below is some(below) { done_by[below] } else { first_new_start(now) }
    outcome = settled[at] else calendar.book(task.site, fleet, ready)
    done_by.push(if outcome is :booked(booking) { max(ready, booking.span.end) } else { ready })
    outcomes.push(outcome)
  }

  outcomes
}

// Decides the tasks that get no new booking, since they keep their own or can't have any. A booking
// that's too near to be made again is kept, or it would be put off at every change. But until its
// crew has set out, it gives way to a visit downstream.
fn settle(tasks: [Task], fleet: Fleet, now: Minute, edit calendar: Calendar) -> List<Outcome?> {
  // `busy_until` is like `done_by`, but a new booking counts only as far as its earliest start.
  var settled = List<Outcome?>(), busy_until = List<Minute>()
  for task in tasks {
    ready = if task.below is some(below) { busy_until[below] } else { now }
    if task.held is some(held)
        and (held.span.start <= now or ready <= held.span.start < first_new_start(now))
        and calendar.keep(held, task.site, fleet) {
      settled.push(some(:booked(held)))
      busy_until.push(max(ready, held.span.end))
    } else if Calendar().find(task.site, fleet, now) is :waiting(obstacle) {
      settled.push(some(:waiting(obstacle)))
      busy_until.push(ready)
    } else {
      settled.push(none)
      busy_until.push(max(ready, first_new_start(now)))
    }
  }

  settled
}
