// Who may do what. All staff may read the map, the fleet, the closures and the call book. The
// routes that set up the town take a `Staff`, which is the office.
import server/saved_state { Tx }
import ./state { office_role, State }

// A clerk enters their own ward's overflows. Crews and the office may enter any.
pub fn may_enter_complaint(state: State, tx: Tx, ward: Str) -> Bool {
  match state.jobs.get(tx.user_id) {
    some(:clerk(own)) => own == ward
    some(:crew) => true
    none => tx.role >= office_role
  }
}

// A correction takes a complaint from one ward and enters it in another, which may be the same.
pub fn may_correct_complaint(state: State, tx: Tx, from_ward: Str, to_ward: Str) -> Bool {
  may_enter_complaint(state, tx, from_ward) and may_enter_complaint(state, tx, to_ward)
}

// Crews report what they find, and the office may do it for them.
pub fn may_report(state: State, tx: Tx) -> Bool {
  state.jobs.get(tx.user_id) is some(:crew) or tx.role >= office_role
}
