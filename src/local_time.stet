// Kerala's clocks, which are on Indian Standard Time all year.
import time
import ./hours { Minute }

const offset_minutes = 5 * 60 + 30

// Minute 0 is the start of Monday 1970-01-05 in Kerala, which is this long after the Unix epoch.
const first_minute = 4 * 24 * 60 - offset_minutes

pub fn minute_of(moment: Moment) -> Minute { moment.ms().floor_div(60_000) - first_minute }

pub fn moment_of(minute: Minute) -> Moment { Moment.from_seconds((minute + first_minute) * 60) }

// Reads an RFC 3339 time. It's none unless that's the very start of a minute.
pub fn parse_minute(text: Str) -> Minute? {
  stamp = time.Timestamp.parse(text) catch _ { return none }
  minute = minute_of(stamp.moment())
  if time.Timestamp.of(moment_of(minute)) == stamp { minute } else { none }
}

pub fn date_of(minute: Minute) -> time.Date { time.date(moment_of(minute) + 1m * offset_minutes) }

// As in "2027-03-01T16:00:00+05:30".
pub fn format(moment: Moment) -> Text {
  time.Timestamp.of(Moment.from_seconds(moment.seconds())).format_with_offset(offset_minutes)
}

expect format(moment_of(0)) == "1970-01-05T00:00:00+05:30"
expect parse_minute(each("1970-01-05T00:01:00+05:30", "1970-01-04T18:31:00.000Z")) == 1
expect parse_minute("1970-01-05T00:01:00.000000001+05:30") is none
expect minute_of(moment_of(1_000) + 59s) == 1_000
