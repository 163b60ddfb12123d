# Reviews

The owner has settled all that's below. The second review's bug and points 1, 2, 5, 6 and 9 are
mended. The rest stays as the service stands, and so does the first review's bug, where the note was
wrong.

## 2027-01-09, of 30bf16b
Examples use the town in TICKET.md's cases, plus C, which is in the west and drains to K. They start
on Monday at 16:00, so the first visit is on Tuesday from 09:00 to 11:00.

**Tried on the built server:** odd bodies, times, notes and pages; strangers and other wards' clerks;
a repeated `Idempotency-Key` across a restart; 1,100 staff; the quota of complaints; and about 17,000
random complaints, corrections, reports and changes to the town, some from six callers at once, with
a kill and a restart. Those kept the order downstream, the waiting times and the wards' dates, with
no double booking, no 5xx and nothing lost. Both scripts in slow/ ran in about the times that
README.md gives. **Tried on a simulated clock:** the cases below that name a time.

### Bug
**A crew that is about to set out is called back for a new downstream visit.** It's a small one.
- Input: A complains, and a crew reports J clear, so A's visit can't be merged. It's booked for
  Tuesday at 09:00. At 08:59, K complains.
- Right answer: A stays at 09:00, and K follows at 11:00. NOTES.md says that "a crew that is about
  to set out isn't called back for a new downstream visit", and the owner made that a rule (4682fde).
- What it did: K starts at 09:30, and A is put off to 11:30, with a minute's notice.
- NOTES.md contradicts itself here. Another of its rules has a booking give way to a visit
  downstream in its last 30 to 45 minutes, and README.md's first proved rule agrees with that. So the
  owner may have agreed to something other than what was meant, and should say which one stands.

### For the owner to decide
Each of these was seen. They follow the written rules, but could hurt someone.

1. **A blockage that's found further down is forgotten.** A and B share a visit at J. The crew reports
   `blocked_downstream`, with A and B clear for now. No complaint or visit is left, though the crew
   has just said that the pipe below J is blocked. Rule 9 covers only `still_blocked`.
2. **A stale report of clear erases that finding too.** J complains at 11:00, and is reported
   `blocked_downstream` at 13:45, so K is booked. Then J is reported clear with a `seen_at` of 11:30.
   That gets 201, closes the complaint and cancels K. Rule 10 covers only `still_blocked`.
3. **A correction can send the robot back to a manhole that has been cleared.** X is reported
   `still_blocked` at 11:00, and worked on again until 13:45. At 14:00 its complaint is corrected to Y,
   so the blockage gets a new one. At 14:05 the crew reports `cleared`. That doesn't close the new
   complaint, and X is booked for Wednesday, though nobody has seen it blocked since 11:00. Likewise,
   a `still_blocked` that's seen at 11:00 and entered at 12:00 outlasts a clear that's seen at 11:30.
4. **A clerk's correction can lose a crew's report.** X's visit ends at 11:00, and its complaint is
   corrected to Y at 11:05. The crew's `still_blocked` gets 409, and X has no complaint or visit.
5. **A clerk can jump another ward's queue.** C, W and X complain, in that order. The east's clerk
   corrects X's to A, where it merges with C's, and back to X. X now has C's waiting time, and takes
   11:00 from W, which moves to 13:00. Nothing records who made a correction.
6. **A clerk can move a crew's blockage complaint, again and again.** Each time, the blockage gets a
   new one, so three corrections left three complaints at B with the crew's name and note, though the
   crew never went there. The real blockage's waiting time starts again, so it fell behind a later
   complaint.
7. **A late report without `seen_at` can close an overflow that nobody has seen.** X's visit ends on
   Tuesday at 11:00, X overflows again at 15:00, and the visit is booked again overnight. On Wednesday
   at 08:00 the crew reports Tuesday's work `cleared`, and both complaints close. README.md warns of
   this, but rule 7 has no such exception, and the reply doesn't warn the crew.
8. **One clerk can fill the quota for every ward.** With 1,000 complaints open, 998 of them at X, the
   west's clerk gets 409. J's `still_blocked` then gets 201 but no complaint, so once A and B are
   reported clear, J drops out of the book, though there's room again.

## 2027-01-09, second review, of c5cf2f7
This looked where the first didn't. The code hasn't changed since, so that one's findings still
stand. Examples use the same town and times.

**Tried on the built server,** with nothing wrong except what's listed below:
- Data from three earlier releases (6ee1644, c1b7ccb and 6578daf). It read the same after the upgrade,
  and its complaints could be corrected and cleared.
- A second server on the same data, also through a link, and data files that were cut, changed,
  removed or replaced.
- Dismissing and rehiring staff, a changed password, Malayalam names, and a second office account.
- Misspelt fields, hours around midnight, and times from the year 1 to 9999.
- 1,000 of the longest notes on one visit, paged and traced down 27 pipes.
- 1,000 twelve-hour visits with the most shifts and closures. A change took 0.4 s, and 20 reports at
  once were all accepted. Logging in and out still worked.
- Starting after four weeks off, with two towns like slow/shifts.py's. Missed visits were booked
  again within 2 s.

**Tried on a simulated clock:** changes to the town just before and during a visit.

### Bug
**A crew at work loses its booking when its road stops needing traffic help, and its report can then
be refused.** It was seen on the built server too.
- Input: the road needs traffic help, and there's a team. A and X complain, and are booked for Tuesday
  at 09:00 and 11:00. At 10:50, B complains, and gets 13:00. The office then puts the road again, with
  the same hours and `"needs_traffic_help":false`. At 11:05 the crew reports A's visit `cleared`.
- Right answer: A stays at 09:00 and X at 11:00, and the report gets 201 and closes A's complaint.
  That's what happens if the road is left alone. NOTES.md drops a booking that's under way only if a
  change "rules it out", and has one in its last 30 minutes give way "only to a merge or a visit
  downstream". A team that's no longer needed rules nothing out.
- What it did: ten minutes before its end, A's visit was merged with B's, at J at 11:30. X was put off
  to 13:30, with ten minutes' notice. The report got 409, so A's complaint stayed open.
- Without B, the nearly finished work at A is booked again for 11:30, and X is still put off. If the
  road is changed at 08:50, A moves from 09:00 to 09:30.

### For the owner to decide
Each of these was seen. They're numbered on from the first review's.

9. **Shortening a manhole's `work_minutes` does the same as the bug.** In that example, leave the road
   alone, and cut A's from 120 to 90 at 10:50. The booking has more time than it needs, but is dropped,
   and the report gets 409. Without B, A is booked again for 13:00. It isn't listed as a bug only
   because a booking of the wrong length could be called ruled out.
10. **An office account can't be removed, or its password reset.** Starting with a new
    `OFFICE_PASSWORD` leaves the old one in force. A new `OFFICE_NAME` adds a second office, which
    doesn't see the first in `GET /staff`, and gets 404 for deleting it. The first one's token still
    works. So someone who changes the office's password and leaves can't be shut out.
11. **Two accidents to the data folder lose complaints that got 201.** Both are the store's ways, and
    README.md says nothing of backups. After a kill, a journal that was cut in half started with 30 of
    its 50 complaints, and logged only a torn end. (After a clean stop, a cut one is refused.) And when
    the folder was swapped for a copy while in use, one more complaint got 201, and was missing after
    a restart. Later ones got 503.
