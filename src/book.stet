// The entries in the call book.
import ./town { Code }

pub type Note = Text where it.char_count() <= 1_000

pub data Complaint {
  manhole: Code,  // where it overflows
  note: Note,
  entered_by: Text,
  entered_at: Moment,
}
