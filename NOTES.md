# Notes

## Open questions
SPEC.md is silent on these. Each says what the service does until the owner decides.

- **How far can one blockage back up?** Every pipe meets at the outfall, so tracing needs a limit.
  A complaint is traced 10 pipes downstream, and further only when a crew's finding leads there.
- **Who may report a location clear?** Crews and the office. A clerk can't, even for a complaint
  that they entered by mistake.
- **Does "downstream first" have exceptions?** Two. A downstream manhole that can't be booked holds
  up nothing, and a crew that is about to set out isn't called back for a new downstream visit.
- **Does a complaint keep a merged waiting time after the merge is undone?** Yes, for good.

## Rules that must always hold
1. Nobody is sent into a manhole. Every booking has a robot that fits the opening and the depth.
2. No work is booked outside the road's permitted hours, or without a waste truck and the traffic
   help that the road needs.
3. No robot, truck or traffic team is booked in two places at once.
4. Downstream manholes are taken first.
5. Merging never costs anyone their place: merged complaints keep the oldest one's waiting time.
6. My complaint stays open, with a visit for it, until my own location is reported clear.
