// What each unit is booked for, and the search for a time, a robot, a truck and any traffic help
// for one more visit.
import ./availability { Availability, Candidate, Needs, Pool }
import ./booking { Booking, clash, Fleet, is_at_work, is_open, is_sound, Outcome, Site }
import ./diary { Diary, Span }
import ./hours { Minute, Starts, WorkMinutes }
import ./roster { is_on_shift, Roster }
import ./survey { is_bookable }
import ./town { Closure }

// Each unit's diary, by its id.
pub type Calendar { diaries: Map<Text, Diary> = Map() }

pub fn Calendar.new() -> Calendar { Calendar {} }

spec fn Calendar.is_free(self, unit: Text, start: Int, end: Int) -> Bool {
  if @diaries.get(unit) is some(diary) { diary.is_free(start, end) } else { true }
}

spec fn Calendar.has_room(self, booking: Booking) -> Bool {
  Span { start, end } = booking.span
  @is_free(booking.robot, start, end)
    and @is_free(booking.truck, start, end)
    and if booking.traffic_team is some(team) { @is_free(team, start, end) }
}

spec fn Calendar.has_span(self, unit: Text, span: Span) -> Bool {
  @diaries.get(unit) is some(diary) and diary.spans.has(span)
}

pub spec fn Calendar.holds(self, booking: Booking) -> Bool {
  @has_span(booking.robot, booking.span)
    and @has_span(booking.truck, booking.span)
    and if booking.traffic_team is some(team) { @has_span(team, booking.span) }
}

// It holds the new booking and all that `before` did, none of which clashes with the new one.
pub spec fn Calendar.adds(self, before: Calendar, booking: Booking) -> Bool {
  @holds(booking) and every other: Booking {
    if before.holds(other) {
      @holds(other) and not clash(booking, other) and not clash(other, booking)
    }
  }
}

// A visit to the site could start at this time, since the road's hours permit it, all that it needs
// is on shift and free, and none of that is closed.
spec fn Calendar.allows(self, site: Site, fleet: Fleet, closures: [Closure], start: Int) -> Bool {
  end = start + site.manhole.work_minutes
  has_robot = any id, unit in fleet {
    is_at_work(unit, start, end)
      and unit.kind is :robot(size)
      and size.min_opening_mm <= site.manhole.opening_mm
      and size.max_depth_mm >= site.manhole.depth_mm
      and @is_free(id, start, end)
      and is_open(closures, :unit(id), start, end)
  }

  has_truck = any id, unit in fleet {
    is_at_work(unit, start, end)
      and unit.kind is :truck
      and @is_free(id, start, end)
      and is_open(closures, :unit(id), start, end)
  }

  has_team = any id, unit in fleet {
    is_at_work(unit, start, end)
      and unit.kind is :traffic_team
      and @is_free(id, start, end)
      and is_open(closures, :unit(id), start, end)
  }

  has_hours = hours.can_start(site.road.hours, start, site.manhole.work_minutes)
    and is_open(closures, :town, start, end)
    and is_open(closures, :road(site.manhole.road), start, end)
  has_robot and has_truck and has_hours and (has_team or not site.road.needs_traffic_help)
}

// The earliest booking, at `from` or later, that suits the site and whose units are free.
pub fn Calendar.find(self, site: Site, edit roster: Roster, from: Minute) -> Outcome {
  claim if result is :waiting(_) { not is_bookable(site, roster.fleet) }
  claim if result is :booked(found) { is_sound(found, site, roster.fleet, roster.closures) }
  claim if result is :booked(found) { found.minutes() == site.manhole.work_minutes }
  claim if result is :booked(found) { found.span.start >= from and @has_room(found) }
  claim if result is :booked(found) {
    every time in from..found.span.start { not @allows(site, roster.fleet, roster.closures, time) }
  }

  options = match survey.of(site, edit roster) {
    :lacks(lack) => return :waiting(lack)
    :has(found) => found
  }

  (starts, work) = (options.starts, site.manhole.work_minutes)
  needs = Needs {
    road: road_times(roster, site.manhole.road, starts, work)
      else panic("the survey found a start"),
    robots: @pool(roster, options.units.robots, starts, work),
    trucks: @pool(roster, options.units.trucks, starts, work),
    teams: @pool(roster, options.units.teams, starts, work),
    wants_team: site.road.needs_traffic_help,
  }

  prove every time: Int {
    if @allows(site, roster.fleet, roster.closures, time) { needs.are_met(time) }
  }

  (start, robot, truck, traffic_team) = needs.first_met(from)
  :booked(Booking { span: Span { start, end: start + work }, robot, truck, traffic_team })
}

// Like `find`, and takes the booking.
pub fn Calendar.book(edit self, site: Site, edit roster: Roster, from: Minute) -> Outcome {
  claim match result {
    :booked(made) => is_sound(made, site, roster.fleet, roster.closures)
      and made.minutes() == site.manhole.work_minutes
      and made.span.start >= from
      and @adds(old self, made)
    :waiting(_) => not is_bookable(site, roster.fleet) and identical(self, old self)
  }

  outcome = @find(site, edit roster, from)
  if outcome is :booked(booking) { @reserve(booking) }
  outcome
}

// Takes a booking that was made earlier. Returns false if it no longer suits the site, or its units
// aren't free.
pub fn Calendar.keep(edit self, booking: Booking, site: Site, roster: Roster) -> Bool {
  claim if result {
    is_sound(booking, site, roster.fleet, roster.closures) and @adds(old self, booking)
  } else {
    identical(self, old self)
  }

  if not booking.suits(site, roster.fleet, roster.closures) { return false }
  start = booking.span.start
  is_free = booking.units().all(unit => @first_free(unit, start, booking.minutes()) == start)
  if is_free { @reserve(booking) }
  is_free
}

fn Calendar.reserve(edit self, booking: Booking) {
  proved require @has_room(booking)
  proved require booking.robot != booking.truck
  proved require if booking.traffic_team is some(team) {
    team != booking.robot and team != booking.truck
  }

  claim @adds(old self, booking)

  @reserve_unit(booking.robot, booking.span)
  @reserve_unit(booking.truck, booking.span)
  if booking.traffic_team is some(team) { @reserve_unit(team, booking.span) }
}

fn Calendar.reserve_unit(edit self, unit: Str, span: Span) {
  proved require @is_free(unit, span.start, span.end)

  @diaries.get_or_insert(unit, Diary()).reserve(span)
}

fn Calendar.first_free(self, unit: Str, from: Minute, work: WorkMinutes) -> Minute {
  if @diaries.get(unit) is some(diary) { diary.first_free(from, work) } else { from }
}

// Those of the units that are on shift at one of the starts.
fn Calendar.pool(self, roster: Roster, units: [Text], starts: Starts, work: WorkMinutes) -> Pool {
  claim every id: Text {
    every time: Int {
      result.offers(id, time)
        == (units.has(id)
          and starts.has(time)
          and is_on_shift(roster.fleet, id, time, work)
          and @is_free(id, time, time + work)
          and is_open(roster.closures, :unit(id), time, time + work))
    }
  }

  Pool(units.filter_map(id => Candidate { id, times: try @unit_times(roster, id, starts, work) }))
}

fn Calendar.unit_times(
  self,
  roster: Roster,
  id: Text,
  starts: Starts,
  work: WorkMinutes,
) -> Availability? {
  claim every time: Int {
    (result is some(times) and times.has(time))
      == (starts.has(time)
        and is_on_shift(roster.fleet, id, time, work)
        and @is_free(id, time, time + work)
        and is_open(roster.closures, :unit(id), time, time + work))
  }

  (booked, closed) = (@diaries.get(id) else Diary(), roster.closed_times(:unit(id)))
  Availability.of(roster.with_unit(starts, id, work), booked, closed, work)
}

fn road_times(roster: Roster, id: Text, starts: Starts, work: WorkMinutes) -> Availability? {
  claim every time: Int {
    (result is some(times) and times.has(time))
      == (starts.has(time)
        and is_open(roster.closures, :town, time, time + work)
        and is_open(roster.closures, :road(id), time, time + work))
  }

  // Any number of crews may work on a road at once, so it's never booked.
  Availability.of(starts, booked: Diary(), closed: roster.closed_times(:road(id)), work: work)
}
