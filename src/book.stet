// The entries in the call book.
import json { Json }
import ./booking { Booking, Outcome }
import ./local_time
import ./town { Code }
import ./tracing { Trail }

pub type Note = Text where it.char_count() <= 1_000

pub data Complaint {
  manhole: Code,  // where it overflows
  note: Note,
  entered_by: Text,
  entered_at: Moment,
  // when it was entered, or earlier if it has been merged with an older one since it last moved
  waiting_since: Moment,
  trail: Trail,
  visit: Text? = none,  // set by planning, in the change that enters it, and none once it's closed
  closed_by: Text? = none,  // the report that found its location clear
  entered_manhole: Code? = none,  // where it was first entered, once it has been corrected
  is_of_blockage: Bool = false,  // the service entered it, where a crew found a blockage
}

// It goes by whole seconds, since that's how replies show times and so how crews give them.
pub fn Complaint.was_entered_by(self, moment: Moment) -> Bool {
  @entered_at.seconds() <= moment.seconds()
}

// What a crew found at the manhole that it was sent to, and whether that leaves the manhole clear.
pub table Finding    | is_clear: Bool {
  cleared            | true
  no_blockage        | true
  still_blocked      | false
  blocked_downstream | false
}

pub Finding is Json

// `clear` has the manholes that were flowing. A report that isn't about a visit has no finding.
pub data Report {
  by: Text,
  at: Moment,               // when it was entered
  seen_at: Moment? = none,  // none only if it was saved before reports had one
  visit: Text? = none,
  finding: Finding? = none,
  clear: List<Text>,
  note: Note,
}

// When the crew looked. The report says nothing of the complaints that were entered after that.
pub fn Report.looked_at(self) -> Moment { @seen_at else @at }

// Its visit's manhole was left blocked, there or from further down.
pub fn Report.is_of_blockage(self) -> Bool { @finding is some(found) and not found.is_clear }

pub type VisitStatus =
  | open(Outcome)
  | done(report: Text, booking: Booking?)
  | merged(into: Text)
  | cancelled

// A visit never moves. If its complaints are traced somewhere else, another visit takes its place.
pub data Visit { manhole: Code, complaints: List<Text>, waiting_since: Moment, status: VisitStatus }

// It's none unless the visit is open and booked.
pub fn Visit.booking(self) -> Booking? {
  if @status is :open(:booked(booking)) { booking } else { none }
}

pub fn Visit.booked_end(self) -> Moment? { local_time.moment_of((try @booking()).span.end) }

// When a booking that has had no report counts as missed, so that the visit is booked again.
pub fn Visit.missed_at(self) -> Moment? { (try @booked_end()) + 12h }

pub fn Visit.is_missed(self, now: Moment) -> Bool {
  @missed_at() is some(deadline) and deadline <= now
}
