// The quotas in README.md. An honest request can pass one, so it gets 409 with the message.
part of state

// Planning can take time in the square of this, and has to fit in one change (slow/largest.py).
pub const max_open_complaints = 1_000

fn guard_quotas(state: State, edit tx: Tx) {
  State { jobs, wards, roads, manholes, units, closures, .. } = state
  tx.guard_rule(
    "at most 1,000 open complaints",
    state.open_complaint_count() <= max_open_complaints,
    message: "Too many complaints are open.",
  )
  tx.guard_rule("at most 5,000 staff", jobs.size() <= 5_000, message: "There are too many staff.")
  tx.guard_rule(
    "at most 50,000 manholes",
    manholes.size() <= 50_000,
    message: "There are too many manholes.",
  )
  tx.guard_rule("at most 100 units", units.size() <= 100, message: "The fleet is too large.")
  tx.guard_rule(
    "at most 200 closures",
    closures.size() <= 200,
    message: "There are too many closures.",
  )
  tx.guard_rule("at most 500 wards", wards.size() <= 500, message: "There are too many wards.")
  tx.guard_rule(
    "at most 10,000 roads",
    roads.size() <= 10_000,
    message: "There are too many roads.",
  )
}
