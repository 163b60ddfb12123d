// The entries in the call book.
import ./booking { Booking, Outcome }
import ./town { Code }
import ./tracing { Trail }

pub type Note = Text where it.char_count() <= 1_000

pub data Complaint {
  manhole: Code,  // where it overflows
  note: Note,
  entered_by: Text,
  entered_at: Moment,
  // when it was entered, or earlier once it has been merged with an older one
  waiting_since: Moment,
  trail: Trail,
  visit: Text? = none,  // set by planning, in the change that enters it, and none once it's closed
  closed_by: Text? = none,  // the report that found its location clear
}

// What a crew saw. `clear` has the manholes that were flowing.
pub data Report { by: Text, at: Moment, clear: List<Text>, note: Note }

pub type VisitStatus = open(Outcome) | merged(into: Text) | cancelled

// A visit never moves. If its complaints are traced somewhere else, another visit takes its place.
pub data Visit { manhole: Code, complaints: List<Text>, waiting_since: Moment, status: VisitStatus }

// It's none unless the visit is open and booked.
pub fn Visit.booking(self) -> Booking? {
  if @status is :open(:booked(booking)) { booking } else { none }
}
