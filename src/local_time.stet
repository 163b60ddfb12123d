// Kerala's clocks, which are on Indian Standard Time all year.
import time

const offset_minutes = 5 * 60 + 30

// As in "2027-03-01T16:00:00+05:30".
pub fn format(moment: Moment) -> Text {
  time.Timestamp.of(Moment.from_seconds(moment.seconds())).format_with_offset(offset_minutes)
}
