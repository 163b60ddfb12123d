// Findings in towns that would take too many requests to set up in a scene.
import ./histories/steps { apply, drains_through, new_town, Spot }
import ./state { office_role }
import ./tracing { Trail }

test "a blockage gets a complaint only if there's room, once its report has closed its own" {
  var state = new_town(), tx = saved_state.fake_tx("office", Moment.epoch(), office_role)
  for manhole in ["m3"] + List<Text>.filled(999, "m4") {
    trail = searches.fresh(state, manhole)
    _ = intake.insert_unplanned(edit state, edit tx, "office", manhole, "", trail)
  }

  planning.replan(edit state, edit tx)
  (before, makes_room) = (copy state, each(false, true))
  also_clear: Spot? = if makes_room { 3 } else { none }
  finding = each(Finding.still_blocked, Finding.blocked_downstream)
  expect apply(edit state, edit tx, :report(0, finding, also_clear, none)) is not none
  expect state.open_complaints().size == 1_000 and state.has_open_complaint_at("m1") == makes_room
  saved_state.run_rules(before, state, edit tx)
  expect tx.broken_rule is none
}

test "a blockage's only complaint is corrected only if there's room for another in its place" {
  var state = new_town(), tx = saved_state.fake_tx("office", Moment.epoch(), office_role)
  id = intake.enter_and_replan(edit state, edit tx, "m3", "")
  finding = each(Finding.still_blocked, Finding.blocked_downstream)
  expect apply(edit state, edit tx, :report_at(3, finding)) is not none
  others = each(998, 999)
  for _ in 0..others {
    _ = intake.insert_unplanned(edit state, edit tx, "office", "m4", "", Trail { suspects: ["m4"] })
  }

  planning.replan(edit state, edit tx)
  before = copy state
  intake.move_and_replan(edit state, edit tx, id, "m5")
  saved_state.run_rules(before, state, edit tx)
  expect state.has_open_complaint_at("m3")
  expect tx.broken_rule.map(rule => "{rule}")
    == if others == 998 { none } else { some("Too many complaints are open.") }
}

// A manhole overflows while it, or one below it, is blocked. The crews see only where they're sent.
test "truthful crews close every complaint" (blocked_spots: List<Spot>, spots: List<Spot>) {
  var state = new_town(), tx = saved_state.fake_tx("office", Moment.epoch(), office_role)
  var blocked = Set.of(blocked_spots.map(spot => "m{spot}"))
  for spot in spots {
    _ = intake.enter_and_replan(edit state, edit tx, "m{spot}", "")
  }

  for _ in 0..200 {
    open = state.open_visits()
    (id, visit) = open.min_by(((_, each)) => each.booking()?.span.start else 0) else break
    finding: Finding = if blocked.any(
      at => at != visit.manhole and drains_through(state, visit.manhole, at)
    ) {
      :blocked_downstream
    } else if blocked.swap_remove(visit.manhole) {
      :cleared
    } else {
      :no_blockage
    }

    _ = report_visit(edit state, edit tx, id, finding, [], none, "")
  }

  expect state.open_complaints().is_empty()
}
