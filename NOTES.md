# Notes

## Open questions
The tickets are silent on this. It says what the service does until the owner decides.

- **What if a `blocked_downstream` report also lists the next manhole down as clear?** The blockage
  is then in the pipe between them, and the other complaints are traced above that manhole. But the
  owner's rule is that the blockage's own complaint begins its search there, so it gets a visit.

## Rules that must always hold
1. Nobody is sent into a manhole. Until it ends, every booking has a robot that fits the opening and
   the depth.
2. No work is booked outside the road's permitted hours, or without a waste truck and the traffic
   help that the road needs.
3. No robot, truck or traffic team is booked in two places at once.
4. Downstream manholes are taken first.
5. Merging never costs anyone their place: merged complaints keep the oldest one's waiting time.
   Rule 14 is the one exception.
6. My complaint stays open, with a visit for it, until my own location is reported clear.
7. A report never closes a complaint that came in after the crew looked.
8. Work that has ended is never booked again, or its report refused, just because the fleet, a road
   or a manhole's size changed afterwards.
9. Within the quota, a manhole that's reported blocked, there or further down, has an open complaint
   until it's reported clear.
10. A stale report never erases a known blockage: no report lists a manhole as clear that an earlier
    report saw blocked, there or further down, in a later second.
11. Until it ends, every booking is within the shifts of all its units, and outside every closure of
    its road, its units and the town.
12. A closure only delays work. It costs nobody their waiting time.
13. With no shifts and no closures, only the roads' hours and other visits limit when work is booked.
14. A correction never closes the complaint. It carries no merged waiting time to the new manhole,
    and costs no other complaint any.
15. A clerk can't move a complaint into or out of another ward.
16. Work that's under way or about to start is never moved, or its report refused, just because it
    now needs less time or help.
17. A complaint that the service entered for a blockage stays at the manhole that the crew reported.

## Other rules
- A new booking starts no sooner than the first quarter hour that is over 30 minutes away.
- A booking's start is when its crew sets out. From then, merging doesn't move it. It's still dropped
  if its complaints close or are traced elsewhere, or if the map, the hours, the fleet, a shift or a
  closure rules it out before its end. Its complaints can then be merged like any others.
- Until shortly before its start, any change may move a booking. In the last 30 to 45 minutes it
  gives way only to a merge or a visit downstream.
- A booking that's under way, or in those last minutes, keeps its start, end, robot and truck if its
  `work_minutes` is cut or it needs no more traffic help. It gives up the team. A later booking
  follows the change at once. Raising `work_minutes` above a booking's length rules it out.
- A booking with time to spare still needs its road and its units until its booked end.
- A booking that has ended stands until it's reported or missed. It's dropped only if its complaints
  close or are traced elsewhere, which a finding, a changed pipe or a correction can do.
- "Downstream first" has two exceptions. A downstream manhole that can't be booked holds up nothing,
  and a crew that has set out isn't called back. Until its start, a booking gives way to a visit
  downstream, however little notice that leaves.
- Work upstream waits for the booked end of the work downstream, at any distance, and not for its
  report. A downstream visit goes just ahead of the oldest visit that it holds up. It doesn't hold
  up one that's under way or can't be booked.
- A visit may run on from one of its road's windows into another that touches or overlaps it.
- It may also run across one unit's shifts that touch or overlap. Units never hand over midway.
- Each visit in turn gets the earliest start at which its road permits work and all of its units are
  free and on shift, with no closure of that road, those units or the town, for the whole visit.
- Work upstream waits for downstream work that a shift or a closure delays. Other work fills the gap.
- A change to shifts or closures updates the visits and wards' dates at once, and can bring work
  forward.
- A visit waits with `no_shared_shift` if no other reason applies, but its road's hours and the shifts
  of the units in service that it needs never share a long enough stretch.
- A closure is never a reason for waiting, or for passing over a manhole.
- A closure that has ended counts as deleted. Deleting a unit deletes its closures.
- A stale report of clear is refused whole, even if the manhole has been cleared since.
- A late report of a blockage is accepted while its visit is open, even after a newer one of clear.
- A `blocked_downstream` report that was saved without a complaint gets none at an upgrade. It still
  counts as a known blockage.
- If a manhole has lost its pipe since it was reported `blocked_downstream`, a complaint that a
  correction enters for it is looked for there.
- A complaint is traced 10 pipes downstream, and further only when a crew's finding leads there.
- Complaints are merged in the order that they were entered. Each joins the nearest visit that could
  explain it and all of that visit's others.
- A complaint keeps a merged waiting time even after the merge is undone, until a correction moves
  it.
- A merged visit waits for its robot's repair, even if another robot could go to each overflow.
- Merging and the search pass over a manhole where work can't be booked, for want of a robot that
  fits, a traffic team, or a long enough stretch that the hours and the shifts share. A unit that's
  out of service still counts, and a town with no truck is judged without one. A complaint waits at
  such a manhole only if it's its own, or there's nowhere else to look.
- An overflow whose own manhole can't be booked isn't tried from the next one down. It waits, with
  the reason, until it's merged with a complaint from another manhole.
- A visit never changes its manhole. Another takes its place, and a report on the old one gets 409.
- Only crews and the office may report a location clear. A clerk can't, even for a complaint that
  they entered by mistake.
- Any open visit takes a report, even before its booked time.
- A visit with no report 12 hours after its booked end is booked again.
- A ward's expected date is the day when the last booked visit for its open complaints ends. It
  leaves out `unbooked_complaints`, and is null if there's no such visit.
- A complaint that's entered in a later second than its visit's booked end waits for that visit's
  report, or for it to be booked again. Meanwhile it counts in `unbooked_complaints`.
- Changing a manhole's pipe starts the search over for the complaints that were traced through it.
- A corrected complaint stays with a visit that's under way or has ended, if its new search includes
  that manhole.
- A closed complaint or a blockage's gets 409 for a correction, even to the manhole that it has. A
  blockage's that was saved before the service marked them can still be corrected.
- A visit's `locations` are where its complaints are now, even if it was over before a correction.
- The office chooses a new account's password, so it can use that account until the owner changes it.
- An office account can't be removed, or its password reset, even by a second office.
- Quotas, past which a write gets 409: 1,000 open complaints, 50,000 manholes, 10,000 roads, 500
  wards, 100 units, 200 closures and 5,000 staff. A road has up to 28 windows, and a unit up to 28
  shifts. A visit takes 15 to 720 minutes, and a closure lasts up to 31 days.
- All wards share the 1,000 open complaints, and repeats at one manhole count. So one clerk can use
  them up, and nobody can then enter one until some are reported clear. A blockage that's
  reported meanwhile doesn't get its complaint when there's room again.
- Wards, roads, manholes, complaints, visits and reports are never deleted.
- The service makes no backups. Cutting its data files, or swapping their folder while it runs, can
  lose what it had saved.
