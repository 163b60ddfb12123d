# Notes

## Rules that must always hold
1. Nobody is sent into a manhole, and no work is booked that can't be done. Until it ends, every
   booking has a robot that fits the opening and the depth, a waste truck, and the traffic help that
   its road needs. It's within the road's permitted hours and the shifts of all its units, and
   outside every closure of its road, its units and the town.
2. No robot, truck or traffic team is booked in two places at once.
3. Downstream manholes are taken first. But one that can't be booked holds up nothing, and a crew
   that has set out isn't called back for one.
4. Work that's about to start or under way is never moved, or its report refused, just because it
   now needs less time or help. Nor is work that has ended, just because the fleet, a road or a
   manhole's size changed afterwards.
5. Nobody loses their place. Merged complaints keep the oldest one's waiting time, and a closure
   only delays work. The one exception is that a corrected complaint carries no merged waiting time
   to its new manhole. The correction costs no other complaint any.
6. A complaint stays open, with a visit for it, until its own location is reported clear. So a
   correction never closes it.
7. A report never closes a complaint that was entered in a later second than the report's `seen_at`.
8. Within the quota, a manhole that's reported blocked, there or further down, has an open complaint
   until it's reported clear. One that the service entered for the blockage stays at that manhole.
9. A stale report never erases a known blockage: no report lists a manhole as clear that an earlier
   report saw blocked, there or further down, in a later second.
10. A clerk can't move a complaint into or out of another ward.

## Other rules

### Tracing and merging
- A complaint is traced 10 pipes downstream from its own manhole, even if it's a blockage's, and
  further only when a crew's finding leads there. Changing a manhole's pipe starts the search over
  for the complaints that were traced through it.
- Complaints are merged in the order that they were entered. Each joins the nearest visit that could
  explain it and all of that visit's others.
- A complaint keeps a merged waiting time even after the merge is undone, until a correction moves
  it.
- Merging and the search pass over a manhole where work can't be booked, for want of a robot that
  fits, a traffic team, or a long enough stretch that the hours and the shifts share. A complaint
  waits at such a manhole only if it's its own, or there's nowhere else to look. Closures don't
  count here, and a town with no truck is judged without one. Units that are out of service do
  count, so a merged visit waits for its robot's repair, even if another robot could go to each
  overflow.
- An overflow whose own manhole can't be booked isn't tried from the next one down. It waits, with
  the reason, until it's merged with a complaint from another manhole.
- A visit never changes its manhole. Another takes its place, and a report on the old one gets 409.

### Booking
- Each visit in turn gets the earliest start that rules 1 to 3 allow, from the first quarter hour
  that is over 30 minutes away. It may run on across its road's windows, or one unit's shifts, that
  touch or overlap. Units never hand over midway.
- Work upstream waits for the booked end of the work downstream, and not for its report. That holds
  at any distance, and even if a shift or a closure delays that work. Other work fills the gap.
- A downstream visit goes just ahead of the oldest visit that it holds up. It doesn't hold up one
  that's under way or can't be booked.
- A change to shifts or closures updates the visits and wards' dates at once, and can bring work
  forward.
- A visit waits with `no_shared_shift` if no other reason applies, but its road's hours and the
  shifts of the units in service that it needs never share a long enough stretch.
- A closure that has ended counts as deleted. Deleting a unit deletes its closures.

### When a booking is kept
A booking is always dropped if its complaints close or are traced elsewhere, which a finding, a
changed pipe or a correction can do. Until it ends, it's also dropped if `work_minutes` is raised
above its length, or if the map, the hours, the fleet, a shift or a closure rules out any of it,
even time that it has to spare. Its complaints can then be merged like any others. Otherwise, it
depends on how near the booking is:

| The booking | What happens to it |
|-|-|
| Is later | Any change may move it, and it follows a cut in its work at once. |
| Is in its last 30 to 45 minutes | It gives way only to a merge or a visit downstream, however little notice that leaves. It keeps its start, end, robot and truck if `work_minutes` is cut, or raised again within its length. It gives up a team that it no longer needs. |
| Is under way, since its crew sets out at its start | The same holds, but it gives way to nothing. A corrected complaint stays with it, if its new search includes that manhole. |
| Has ended | It stands unchanged until it's reported, and keeps a corrected complaint in the same way. With no report 12 hours after its end, the visit is missed, and is booked again. |

### Reports and blockages
- Any open visit takes a report, even before its booked time. It takes a late report of a blockage
  even after a newer one of clear.
- A stale report of clear is refused even if the manhole has been cleared since.
- If a `blocked_downstream` report also lists the next manhole down as clear, the other complaints
  are traced above that manhole. The blockage's own complaint still begins its search there, and so
  gets a visit.
- If a manhole has lost its pipe since it was reported `blocked_downstream`, a complaint that a
  correction enters for it is looked for at the manhole itself.
- In older data, a `blocked_downstream` report may have no complaint. It gets none at an upgrade,
  but counts as a known blockage. A blockage's complaint that was saved before the service marked
  them can still be corrected.
- A closed complaint or a blockage's gets 409 for a correction, even to the manhole that it has.

### What's shown and kept
- A ward's expected date is the day when the last booked visit for its open complaints ends. It
  leaves out `unbooked_complaints`, and is null if there's no such visit.
- A complaint that's entered in a later second than its visit's booked end waits for that visit's
  report, or for it to be booked again. Meanwhile it counts in `unbooked_complaints`.
- A visit's `locations` are where its complaints are now, even if it was over before a correction.
- The office chooses a new account's password, so it can use that account until the owner changes
  it.
- Wards, roads, manholes, complaints, visits and reports are never deleted.
