import ./diary { Span }
import ./samples { fleet_of, site }

fn task(below: Size? = none, held_at: Minute? = none) -> Task {
  held = held_at.map(start => Booking {
    span: Span { start, end: start + 120 },
    robot: "slim",
    truck: "truck1",
    traffic_team: none,
  })

  Task { site: site(), below, held }
}

const nine = 9 * 60
const two_crews = "slim deep truck1 truck2"

// Each task's start, in minutes after 09:00.
fn starts(tasks: [Task], now: Minute, units: Str = "slim truck1") -> List<Int?> {
  var roster = Roster(fleet_of(units), [])
  plan(tasks, edit roster, now).map(outcome => {
    if outcome is :booked(booking) { some(booking.span.start - nine) } else { none }
  })
}

test "a new visit downstream of the oldest goes ahead of it, and so ahead of the rest" {
  next_below = Map<Text, Text>.of_pairs([("old", "new"), ("new", "newest")])
  expect turns(["old", "other", "new", "newest"], next_below).keys()
    == ["newest", "new", "old", "other"]
}

test "a second robot takes another sewer, but doesn't start upstream early" {
  expect starts([task(), task(below: 0), task()], 0, two_crews) == [0, 120, 0]
}

test "a manhole that can't be booked holds up nothing, and passes on the wait below it" {
  unfit = Task { site: site(opening_mm: 300), below: 0, held: none }
  expect starts([task(), unfit, task(below: 1)], 0, two_crews) == [0, none, 120]
  expect starts([Task { ..unfit, below: none }, task(below: 0)], 0) == [none, 0]
}

test "a new booking gives at least half an hour's notice" {
  expect starts([task()], nine - 1) == [30]
  expect starts([task()], nine) == [45]
}

test "a booking that's near keeps its time, and a later one gives way to an older complaint" {
  expect starts([task(), task(held_at: nine)], nine - 30) == [120, 0]
  expect starts([task(), task(held_at: nine)], nine - 31) == [0, 120]
}

test "a near booking gives way to a visit downstream until its crew sets out" {
  expect starts([task(), task(below: 0, held_at: nine)], nine - 1) == [30, 150]
  expect starts([task(), task(below: 0, held_at: nine)], nine) == [120, 0]
}

test "a near booking that has time to spare takes its units until its end" {
  var eased = task(held_at: nine)
  eased.site.manhole.work_minutes = 15
  expect starts([eased, task()], nine) == [0, 120]
  expect starts([task(held_at: nine + 15), eased], nine) == [15, 135]
  expect starts([eased, task()], nine - 31) == [0, 15]
}

test "a booking isn't kept if its robot has gone, or is taken" {
  expect starts([task(held_at: nine)], nine, "deep truck1") == [45]
  expect starts([task(held_at: nine), task(held_at: nine)], nine) == [0, 120]
}
