# Sewer Robot Call Book

This is an HTTP service that books a town's sewer cleaning robots. One blocked pipe can flood
several streets, so when ward clerks enter overflows, the service merges those whose pipes meet into
one visit at the first manhole that they share. For each visit it books a robot, a waste truck and
any traffic help, within the road's hours and their own shifts, and around any closures. It takes
downstream manholes first, and then those that have waited longest. Crews report what they find, and
the visits and each ward's expected date follow. Nobody is ever booked to enter a manhole.

[NOTES.md](NOTES.md) has the rules that must always hold, and the finer ones that aren't given here.

## Running it
Build the service, and start it:

    stet build
    OFFICE_NAME=office OFFICE_PASSWORD='a long password' tmp/main

It listens on `HOST` and `PORT` (127.0.0.1:8080), and keeps its data in the folder `DATA` (data/).
The two `OFFICE_` settings add the office's account at the first start. All times are Kerala's.

In another shell, sign in, and enter a small town in which A and B both drain to J:

```sh
token=$(curl -s 127.0.0.1:8080/login --json '{"name":"office","password":"a long password"}' |
  sed 's/.*"token":"\([^"]*\)".*/\1/')
api() { curl -s -X "$1" "127.0.0.1:8080$2" -H "Authorization: Bearer $token" ${3:+--json} ${3:+"$3"}; echo; }

api PUT /wards/east '{"name":"East Fort"}'
api PUT /roads/temple '{"name":"Temple Road","needs_traffic_help":false,
  "hours":[{"days":["mon","tue","wed","thu","fri","sat"],"from":"09:00","to":"17:00"}]}'
api PUT /fleet/robot-1 '{"kind":"robot","min_opening_mm":500,"max_depth_mm":6000}'
api PUT /fleet/truck-1 '{"kind":"truck"}'
api PUT /manholes/J '{"ward":"east","road":"temple","opening_mm":600,"depth_mm":4000}'
api PUT /manholes/A '{"ward":"east","road":"temple","opening_mm":600,"depth_mm":2000,"drains_to":"J"}'
api PUT /manholes/B '{"ward":"east","road":"temple","opening_mm":600,"depth_mm":2000,"drains_to":"J"}'
```

Now enter an overflow at each. The list then has one visit, which is booked at J for both
complaints:

```sh
api POST /complaints '{"manhole":"A","note":"Outside the school"}'
api POST /complaints '{"manhole":"B"}'
api GET /visits
```

Report that the crew cleared J, and saw A flowing. That closes A's complaint. Nobody has looked at
B, so it gets a visit of its own, and the ward shows one open complaint and the date of that visit:

```sh
visit=$(api GET /visits | sed 's/.*"id":"\([^"]*\)".*/\1/')
api POST /visits/$visit/report '{"finding":"cleared","also_clear":["A"]}'
api GET /visits
api GET /wards/east
```

## Routes
Bodies are JSON, and `?` marks an optional field. All but `/login` and `/healthz` need a token. A
write that repeats an `Idempotency-Key` header within a day isn't done twice.

| Route | Who | Body |
|-|-|-|
| `POST /login`, `/logout`, `/password` | all staff | `name`, `password`; nothing; `old_password`, `new_password` |
| `POST /staff`, `GET /staff`, `DELETE /staff/:id` | office | `name`, `password`, `job` (`clerk` or `crew`), and a clerk's `ward` |
| `PUT /wards/:id` | office | `name` |
| `PUT /roads/:id` | office | `name`, `hours`, `needs_traffic_help`. Hours of `22:00` to `05:00` run overnight |
| `PUT /manholes/:id` | office | `ward`, `road`, `opening_mm`, `depth_mm`, `drains_to?`, `work_minutes?` (120, including travel). Enter the downstream one first |
| `PUT /fleet/:id`, `DELETE /fleet/:id` | office | `kind` (`robot`, `truck` or `traffic_team`), `in_service?`, `shifts?` (written like `hours`), and a robot's `min_opening_mm` and `max_depth_mm` |
| `PUT /closures/:id`, `DELETE /closures/:id` | office | `from`, `to`, `note?`, and `road?` or `unit?`. With neither, the whole town is closed |
| `POST /complaints` | the ward's clerk, crew, office | `manhole`, `note?` |
| `POST /complaints/:id/correct` | the clerk of both manholes' ward, crew, office | `manhole` |
| `POST /visits/:id/report` | crew, office | `finding`, `also_clear?` (other manholes seen flowing), `seen_at?`, `note?` |
| `POST /manholes/:id/clear` | crew, office | `seen_at?`, `note?` |
| `GET /wards`, `/wards/:id`, `/fleet`, `/closures`, `/visits`, `/visits/:id`, `/complaints/:id`, `/manholes/:id`, `/reports/:id` | all staff | |
| `GET /roads`, `/manholes`, `/complaints` | all staff | In pages: `?limit=`, and `?from=` with the last page's `next`. Complaints also take `?ward=` and `?status=closed` |

## Visits
A visit is `booked`, `waiting`, `done`, `merged` or `cancelled`. One that's waiting has a `reason`:
`no_robot_fits`, `robot_out_of_service`, `no_truck`, `no_traffic_team`, `hours_too_short` or
`no_shared_shift`.

## Reports
A crew ends a visit by reporting one of four findings.

| A crew's `finding` | What follows |
|-|-|
| `cleared`, `no_blockage` | Complaints at that manhole close. The others are traced again above it |
| `blocked_downstream` | The search moves down the pipe, and merges with any visit that it meets. The manhole gets a complaint of its own, unless one is open there |
| `still_blocked` | The manhole gets a complaint of its own, unless one is open there, and so another visit |

### A blockage's complaint
`blocked_downstream` and `still_blocked` are reports of a blockage. The complaint that one enters
has the reporter's name and the report's note, and waits from when the report is entered. After
`blocked_downstream`, its search begins at the next manhole down. After `still_blocked`, it begins
as found blocked there, so merging doesn't move its visit downstream. Nobody typed its manhole, so
correcting it gets 409 `blockage_complaint`. Otherwise it's like any other. If 1,000 complaints are
still open after the report has closed its own, the report is accepted without the new one.

### When the crew looked
A report's `seen_at` is when the crew looked, as in `2027-03-02T11:00:00+05:30`. One that's
unreadable or in the future gets 400. A report neither closes a complaint that was entered in a
later second, nor moves its search. Without `seen_at`, it counts from when it's entered, or from its
visit's booked end if that's earlier. So **a crew needs `seen_at` if it ran late, or if its visit
has been booked again since it looked.** It also needs it to report a manhole clear some time after
seeing it.

### Stale reports
A report gets 409 `stale_report`, and changes nothing, if it lists a manhole as clear that a report
of a blockage saw in a later second. The message names each such manhole, so that the crew can send
the report again without it.

## Corrections
A correction moves an open complaint to another manhole, and so to that manhole's ward. A closed one
gets 409. The complaint keeps its id, note, `entered_by` and `entered_at`, and shows where it was
first entered as `entered_manhole`. Its search begins afresh. Earlier reports don't close it, and
later ones treat it as if it had been there since `entered_at`. Naming the manhole that it already
has changes nothing.

### Waiting times
A complaint that a correction moves waits from its own `entered_at` again, and then merges as usual.
**The complaints that it leaves keep their waiting time, even one that they took from it.** So an
old complaint that's corrected to a newer one's neighbour, and back, still moves that one up the
queue.

### A blockage that's left behind
If a correction takes the last open complaint from a manhole that was reported blocked, there or
further down, and not since reported clear, the blockage gets a complaint as it does from the latest
such report. That one is entered at the correction, and waits from then. If 1,000 are open, the
correction gets 409 instead.

## Shifts
A unit without `shifts` works at any time, and one with an empty list never works. A `PUT` replaces
the whole unit, so send its shifts again when you take it out of service or put it back.

## Closures
A closure keeps work off one road, one unit or the whole town for a time. Its times are written as
`seen_at` is, in whole minutes. It includes `from` but not `to`, which has to be in the future, and
at most 31 days after `from`. **For longer, enter several closures end to end,** and visits are
booked after the last. If nobody knows when it will end, take the unit out of service, or give the
road an empty list of `hours`. Visits then wait with a reason, and have no date. Closures may
overlap, and are listed by `from` and then by id until they end.

## Limits
- **An office account can't be removed, or its password reset,** even by a second office.
- **The data folder needs backups,** since the service makes none. Its files mustn't be cut, or the
  folder swapped, while it's in use. Either can lose what was saved.
- **A correction can cancel a visit that's over.** Its report then gets 409, so the crew has to
  enter a complaint for any blockage that it found.
- **A blockage's complaint closes only for a clear that's seen no earlier than its entry.** So if a
  blockage that was seen at 11:00 is reported at 12:00, a clear from 11:30 leaves it open.
- **All wards share the 1,000 open complaints,** and repeats at one manhole count. So one clerk can
  use them up, and nobody can then enter one until some are reported clear. A blockage that's
  reported meanwhile doesn't get its complaint when there's room again.
- **A clerk can't report a location clear,** even for a complaint that they entered by mistake.
- **A write gets 409 past a quota.** The others are 50,000 manholes, 10,000 roads, 500 wards, 100
  units, 200 closures and 5,000 staff. A road has up to 28 windows, a unit has up to 28 shifts, and
  a visit takes 15 to 720 minutes.

## What's proved, and what's only tested
`stet prove --thorough` checks the proofs, and `stet test --thorough --scripts` runs the tests. The
proofs take the store's word for how it keeps and finds rows. They say what a request does if it's
accepted. That a correction or a report is accepted when it should be is only tested.

### Proved of every route and job
- Downstream manholes are taken first. After any change to a visit or a pipe, no open booking starts
  before the booked end of one downstream of it, unless its own start has already come. A downstream
  visit that has no booking holds up nothing. This isn't checked again at run time.
- No complaint is closed without a new report that lists its own location as clear, and whose
  `seen_at` is no earlier than the second when the complaint was entered.
- A complaint changes its manhole only while it's open, and that change leaves it open.
- A clerk moves a complaint only between two manholes of their own ward.
- A complaint that's marked as a blockage's never changes its manhole, or loses that mark. That the
  service marks each one that it enters is only tested.

### Proved of a correction
The complaint ends up at the new manhole, with the same `entered_at`. No
complaint is closed, and no other is moved. Naming the same manhole changes nothing. A marked
blockage's complaint is always refused, and nothing changes. That the route passes on the complaint
and the manhole that were sent is only tested.

### Proved of reports
These hold of the two routes that take reports. A new route would need its own proof.
- A report lists as clear just the manholes that the crew named, and a visit's own manhole if the
  finding was `cleared` or `no_blockage`.
- Its `seen_at` is the one that the crew gave, or else the earlier of its entry and its visit's
  booked end. If the visit has been booked again, that's the new booking's end, so a report without
  `seen_at` can close a complaint that came in after the crew looked.
- It closes every open complaint at those manholes that was entered by the second of its `seen_at`,
  and no other.
- It enters no complaint, except at its visit's manhole if it reports a blockage.

### Proved of the scheduler
These hold for any visits, fleet and closures that it's given. It isn't given work that has ended.
- Every booking has a robot in service that fits the opening and the depth, a truck, and a traffic
  team if the road needs one. Every minute of it is in the road's permitted hours and in the shifts
  of each of those units, and outside every closure of the road, those units and the town. A booking
  has no place for a person who enters.
- A booking is at least as long as the manhole's `work_minutes`. It's longer only if the visit
  already had it, and it's under way or too near its start to be made again.
- A visit is left without a booking only if the town lacks one of those, or its road's hours and
  their shifts never share a long enough stretch. So a closure is never the reason.
- No robot, truck or team is booked in two places at once.
- Its search for a time skips no start that the road's hours permit, that has those units free and
  on shift, and that no closure rules out. The time that it searches from, and which visit it
  searches for first, are only tested.

### Proved of merging
These hold once it's given the manholes where each complaint's blockage may be.
- Merged complaints get the oldest one's waiting time.
- They're merged only at a manhole that could explain all of them, and no two groups are sent to the
  same manhole.

Finding those manholes is only tested. So is the rule that complaints whose pipes meet do get
merged.

### Checked at every save
These aren't proved, but a change that would break one is refused, and saves nothing.
- Each open booking suits its manhole, road, fleet, shifts and closures, unless it has ended and is
  unchanged. It clashes with no other. A new one starts over 30 minutes ahead. One that's too near
  to be made again may give up a team that it doesn't need, and only such a one has time to spare.
- A booking that has ended stays as it is until it's reported or missed, so long as one of its
  complaints is open and suspects its manhole.
- Each open complaint is listed by one open visit, at a manhole that it suspects. That visit and all
  of its complaints have exactly the oldest waiting time that those complaints had before the save.
  For one that has just been entered or moved, that's its `entered_at`.
- A visit's report lists its manhole as clear or leaves a complaint open there, unless 1,000 are
  open.
- No complaint loses waiting time, except that one that's moved may go back to its `entered_at`.
- No correction takes the last open complaint from a manhole that's known to be blocked. The route
  finds that out in the same way, which is only tested.
- No new report lists a manhole as clear that a report of a blockage saw in a later second. The
  routes find those reports in the same way, which is only tested.
- No complaint is removed or backdated, no visit is removed, and no report is changed.
- Only the office sets up the town, clerks can't report, and the quotas are kept.

### Only tested, on drawn histories
Tests draw random histories that change the complaints, the map, the roads, the fleet, the shifts,
the closures and the time. After each step, the service has to agree with a slow, plain version of
itself:
- The same reports are stale.
- A finding or a correction sends the search to the same place, and a finding leaves a later
  complaint's search alone.
- The same complaints are merged, at the same manholes.
- The same bookings are kept, and the same ones give up a team.
- The other visits are taken in the same order, and start at the same times or wait for the same
  reasons.
- Each ward has the same date.

The same histories test that these hold:
- Nobody waits for good at another's manhole while there's somewhere else to look.
- Nobody jumps the queue for a visit that they aren't holding up.
- A crew's setting out regroups no complaints.
- A blockage of either kind is entered only once, and has a complaint until it's reported clear.
- Without the closures, the merges, the waiting times and the reasons for waiting would be the same.

### Only tested, by examples
- Times are converted to Kerala's correctly. The proofs rely on that.
- A `seen_at` in the future is refused, and so is a closure that makes no sense.
- A clerk enters complaints only in their own ward.
- A blockage's complaint has the reporter's name and note. A corrected one keeps its own, and shows
  `entered_manhole`.
- A visit ends as `merged` or `cancelled` when it should, and a closure is gone when it should be.
- Replies show what's stored.
- Callers who act at once, and crashes, lose nothing that was accepted and enter nothing twice.

## Speed
At the quotas for the map, the fleet and the backlog, a change takes up to about 0.1 s, or 0.3 s
with the worst hours that we know. With 28 shifts on every unit and 200 closures, it takes about 0.5
s, and up to 1.3 s with the worst shifts in slow/shifts.py. A correction may also read every past
report, which took 0.06 s for 200,000 of them.

One made-up town takes longer. It has two
crews that swap every 25 minutes, both kept from working for years by closures that move to other
units each month. That took 1.4 s for 20 months, and grows with the months. A change that needs over
5 s gets 422, and isn't saved.

`slow/largest.py tmp/main PORT` and `slow/shifts.py tmp/main PORT` time the routes,
and test/missed.stet runs the job that books missed visits again.
