// What the office records about the town.
import ./book { Note }
import ./diary { Span }
import ./hours { Window, WorkMinutes }
import ./local_time

const code_characters = ascii_set_where(c => c is 'a'..='z' | 'A'..='Z' | '0'..='9' | '-' | '_')

// The town's own label for something, such as "MH-104". It's also used in paths.
pub type Code = Text
  where 1 <= it.size <= 40 and it.bytes.all(c => code_characters.has(c)),
    "must be 1 to 40 letters, digits, hyphens or underscores"

pub type Name = Text where 1 <= it.char_count() <= 120

pub data Ward { name: Name }

// A road with no hours is closed to work.
pub data Road { name: Name, hours: List<Window>, needs_traffic_help: Bool }

pub type Millimetres = Int where 1 <= it <= 100_000

pub data Manhole {
  ward: Code,
  road: Code,
  opening_mm: Millimetres,  // the narrowest width of the way down
  depth_mm: Millimetres,
  work_minutes: WorkMinutes,  // how long a visit takes, including getting there
  drains_to: Code?,           // the next manhole downstream, or none at an outfall
}

pub data Robot { min_opening_mm: Millimetres, max_depth_mm: Millimetres }

pub fn Robot.fits(self, manhole: Manhole) -> Bool {
  @min_opening_mm <= manhole.opening_mm and manhole.depth_mm <= @max_depth_mm
}

// All that can be booked. There's deliberately no kind for a person who enters a manhole.
pub type Kind = robot(Robot) | truck | traffic_team

// A unit whose `shifts` are none works at any time. With an empty list, it never works.
pub data Unit { kind: Kind, in_service: Bool, shifts: List<Window>? = none }

// What a closure closes.
pub type Scope = town | road(Text) | unit(Text)

// A time when no work is done, such as a holiday, a procession or a truck's service day.
pub data Closure { scope: Scope, span: Span, note: Note }

// It then counts as deleted, though its row may stay a while.
pub fn Closure.has_ended(self, now: Moment) -> Bool { @span.end <= local_time.minute_of(now) }

// What a member of staff does. The office has no job, since it's known by its role.
pub type Job = clerk(ward: Code) | crew
