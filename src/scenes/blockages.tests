// A blockage that a crew finds stays in the book, whatever is reported or corrected afterwards.
import server/scenarios { Reply, kill, start }
import ../main { with_server }
import ./helpers {
  complain, complain_in_turn, correct, expected_date, latest, newest_complaint, open_town,
  open_town_at_four, planned, put_manhole, report, report_clear, report_shown, span_of, start_of,
  starts_of, status_of, Town, visit_of, wait_until, written,
}

with scenarios

// J complains, its visit has this finding at 16:05, and the complaint is corrected to X at 16:10.
fn correct_after_finding(town: Town, finding: Str) -> Reply {
  entered = complain(town.clerk, "J")
  wait_until("03-01T16:05")
  expect report(town.crew, entered, finding).status() == 201
  wait_until("03-01T16:10")
  correct(town.clerk, entered, "X")
}

// Nobody may correct the complaint, even to the manhole that it has, and trying changes nothing.
fn expect_uncorrectable(town: Town, blockage: Reply) {
  (open, visits) = (town.clerk.get("/complaints").body, town.clerk.get("/visits").body)
  for client in [town.clerk, town.crew, town.office] {
    for manhole in ["Y", "J"] {
      refused = correct(client, blockage, manhole)
      expect refused.status() == 409 and refused.text_at("error") == "blockage_complaint"
    }
  }

  expect correct(town.clerk, blockage, "W").status() == 403
  expect correct(town.clerk, blockage, "NOWHERE").status() == 400
  expect town.clerk.get("/complaints").body == open and town.clerk.get("/visits").body == visits
}

test "a blockage that's still there gets another visit, and isn't merged away" {
  with_server(() => {
    Town { clerk, crew, .. } = open_town()
    first = complain(clerk, "A")
    expect report(crew, first, "still_blocked").status() == 201
    expect latest(clerk, first).text_at("visit.id") != first.text_at("visit.id")
    _ = complain(clerk, "B")
    expect planned(clerk) == "A B"
  })
}

test "a blockage that's still there stays in the book when its overflows are clear" {
  with_server(() => {
    Town { clerk, crew, .. } = open_town_at_four()
    (a, b) = (complain(clerk, "A"), complain(clerk, "B"))
    wait_until("03-02T10:30")
    found = report_shown(crew, b, "still_blocked", ["A", "B"], note: "Roots")
    expect status_of(clerk, [a, b]) == "closed closed" and planned(clerk) == "J"
    expect clerk.get("/complaints").int_at("items.size") == 1
    entered = newest_complaint(clerk)
    expect entered.text_at("manhole") == "J" and entered.text_at("note") == "Roots"
    expect entered.text_at("entered_by") == found.text_at("by")
    expect entered.text_at("waiting_since") == written("03-02T10:30")
    expect start_of(clerk, entered) == "03-02T11:15"
    expect expected_date(clerk, "east") == `"2027-03-02"`

    expect report(crew, entered, "still_blocked").status() == 201
    expect clerk.get("/complaints").int_at("items.size") == 1
    expect report(crew, entered, "cleared").status() == 201
    expect status_of(clerk, [entered]) == "closed" and planned(clerk) == ""
  })
}

test "a blockage that's still there takes an older waiting time, and isn't merged downstream" {
  with_server(() => {
    Town { clerk, crew, .. } = open_town_at_four()
    (a, _) = (complain(clerk, "A"), complain(clerk, "B"))
    wait_until("03-02T10:30")
    expect report(crew, a, "still_blocked").status() == 201
    visit = "/visits/{latest(clerk, a).text_at("visit.id")}"
    expect clerk.get(visit).int_at("complaint_count") == 3
    open = clerk.get("/complaints")
    for at in 0..3 {
      expect open.text_at("items.{at}.waiting_since") == written("03-01T16:00")
    }

    expect complain(crew, "C").text_at("visit.manhole") == "C"
    for manhole in ["A", "B"] { expect report_clear(crew, manhole).status() == 201 }
    left = clerk.get(visit)
    expect left.text_at("status") == "booked" and left.int_at("complaint_count") == 1
    expect planned(clerk) == "J C"
  })
}

test "a blockage further down stays in the book when its overflows are clear" {
  with_server(() => {
    Town { clerk, crew, .. } = open_town_at_four()
    [a, b] = complain_in_turn(clerk, "A B") else panic("there are two")
    wait_until("03-02T10:30")
    found = report_shown(crew, b, "blocked_downstream", ["A", "B"], note: "Backed up")
    expect status_of(clerk, [a, b]) == "closed closed" and planned(clerk) == "K"
    entered = newest_complaint(clerk)
    expect entered.text_at("manhole") == "J" and entered.text_at("note") == "Backed up"
    expect entered.text_at("entered_by") == found.text_at("by")
    expect entered.text_at("waiting_since") == written("03-02T10:30")
    expect start_of(clerk, entered) == "03-02T11:15"

    wait_until("03-02T13:15")
    if each("J is listed", "J isn't listed") == "J is listed" {
      expect report(crew, entered, "cleared", ["J"]).status() == 201
      expect clerk.get("/complaints").int_at("items.size") == 0 and planned(clerk) == ""
    } else {
      expect report(crew, entered, "cleared").status() == 201
      expect status_of(clerk, [entered]) == "open"
      expect planned(clerk) == "J" and start_of(clerk, entered) == "03-02T14:00"
    }
  })
}

test "a blockage further down shares its overflows' visit and waiting time, and outlasts them" {
  with_server(() => {
    Town { clerk, crew, .. } = open_town_at_four()
    [a, _] = complain_in_turn(clerk, "A B") else panic("there are two")
    wait_until("03-02T10:30")
    expect report(crew, a, "blocked_downstream").status() == 201 and planned(clerk) == "K"
    shown = latest(clerk, a)
    expect shown.int_at("visit.complaint_count") == 3
    open = clerk.get("/complaints")
    for at in 0..3 {
      expect open.text_at("items.{at}.waiting_since") == written("03-01T16:00")
    }

    for manhole in ["A", "B"] { expect report_clear(crew, manhole).status() == 201 }
    left = visit_of(clerk, shown)
    expect left.text_at("status") == "booked" and left.int_at("complaint_count") == 1
  })
}

test "a blockage further down is looked for at the next manhole, even if that's listed as clear" {
  with_server(() => {
    Town { office, clerk, crew } = open_town_at_four()
    expect put_manhole(office, "K", each(none, some("OUT"))).status() == 200
    [a, b] = complain_in_turn(clerk, "A B") else panic("there are two")
    wait_until("03-02T10:30")
    expect report(crew, a, "blocked_downstream", ["K"]).status() == 201
    blockage = newest_complaint(clerk)
    expect blockage.text_at("manhole") == "J" and blockage.text_at("visit.manhole") == "K"
    expect blockage.text_at("waiting_since") == written("03-02T10:30")
    expect planned(clerk) == "K J"
    expect starts_of(clerk, [blockage, a, b]) == "03-02T11:15 03-02T13:15 03-02T13:15"

    wait_until("03-02T13:15")
    expect report(crew, blockage, "cleared", ["J", "A", "B"]).status() == 201
    expect planned(clerk) == ""
  })
}

test "a blockage's complaint closes only for a clear that's seen no earlier than its entry" {
  with_server(() => {
    Town { clerk, crew, .. } = open_town_at_four()
    [a, _] = complain_in_turn(clerk, "A B") else panic("there are two")
    wait_until("03-02T12:00")
    expect report(crew, a, "still_blocked", ["A", "B"]).status() == 201
    blockage = newest_complaint(clerk)
    expect blockage.text_at("manhole") == "J" and start_of(clerk, blockage) == "03-02T12:45"

    wait_until("03-02T12:10")
    expect report_clear(crew, "J", written("03-02T11:30")).status() == 201
    expect latest(clerk, blockage).body == blockage.body
    expect report_clear(crew, "J", written("03-02T12:00")).status() == 201
    expect status_of(clerk, [blockage]) == "closed"

    stale = report_clear(crew, "J", written("03-02T10:00"))
    expect stale.status() == 409 and stale.text_at("error") == "stale_report"
  })
}

test "a late report of a blockage is accepted after a newer one of clear" {
  with_server(() => {
    Town { clerk, crew, .. } = open_town_at_four()
    first = complain(clerk, "X")
    wait_until("03-02T12:00")
    second = complain(clerk, "X")
    wait_until("03-02T12:30")
    expect report_clear(crew, "X", written("03-02T11:30")).status() == 201
    expect status_of(clerk, [first, second]) == "closed open"
    expect span_of(clerk, second) == "03-02T09:00 to 11:00"

    wait_until("03-02T13:00")
    late = report_shown(crew, first, "still_blocked")
    expect late.status() == 201 and late.text_at("seen_at") == written("03-02T11:00")
    expect clerk.get("/complaints").int_at("items.size") == 1
    expect planned(clerk) == "X" and start_of(clerk, second) == "03-02T13:45"
    expect latest(clerk, second).text_at("visit.waiting_since") == written("03-01T16:00")
  })
}

test "a stale report of clear doesn't erase a known blockage" {
  with_server(() => {
    Town { clerk, crew, .. } = open_town_at_four()
    (j, x) = (complain(clerk, "J"), complain(clerk, "X"))
    wait_until("03-02T10:30")
    found = report(crew, j, "still_blocked")
    kill()
    start([])
    wait_until("03-02T10:45")
    visits = clerk.get("/visits").body
    for refused in [
      report_clear(crew, "J", written("03-02T10:00")),
      report_clear(crew, "J", "2027-03-02T10:29:59.999+05:30"),
      report(crew, x, "cleared", ["J"], written("03-02T10:00")),
      report(crew, j, "cleared", [], written("03-02T10:00")),
    ] {
      expect refused.status() == 409 and refused.text_at("message").ends_with(": J")
    }

    expect status_of(clerk, [j, x]) == "open open" and clerk.get("/visits").body == visits
    expect report(crew, x, "cleared", [], written("03-02T10:00")).status() == 201
    expect report_clear(crew, "J", found.text_at("seen_at")).status() == 201
    expect status_of(clerk, [j, x]) == "closed closed"
  })
}

test "a stale report of clear doesn't erase a blockage further down" {
  with_server(() => {
    Town { clerk, crew, .. } = open_town_at_four()
    wait_until("03-02T11:00")
    entered = complain(clerk, "J")
    wait_until("03-02T13:45")
    expect report(crew, entered, "blocked_downstream").status() == 201
    expect clerk.get("/complaints").int_at("items.size") == 1
    expect planned(clerk) == "K" and start_of(clerk, entered) == "03-02T14:30"
    shown = latest(clerk, entered)
    if each(false, true) {
      kill()
      start([])
    }

    refused = report_clear(crew, "J", written("03-02T11:30"))
    expect refused.status() == 409 and refused.contains("stale_report")
    expect latest(clerk, entered).body == shown.body

    wait_until("03-02T13:50")
    expect report_clear(crew, "J").status() == 201 and status_of(clerk, [entered]) == "closed"
    expect visit_of(clerk, shown).text_at("status") == "cancelled"
  })
}

test "a report that's stale by its visit's booked end names each manhole to leave out" {
  with_server(() => {
    Town { clerk, crew, .. } = open_town_at_four()
    (x, a, c) = (complain(clerk, "X"), complain(clerk, "A"), complain(crew, "C"))
    wait_until("03-02T12:00")
    expect report(crew, a, "no_blockage").status() == 201
    for entered in [a, c] {
      expect report(crew, entered, "still_blocked").status() == 201
    }

    expect report(crew, x, "cleared", ["A", "B", "C"]).text_at("message").ends_with(": A C")
    expect report(crew, x, "cleared", ["B"]).status() == 201
  })
}

test "a blockage stays in the book when its last complaint is corrected, until it's reported clear" {
  with_server(() => {
    Town { clerk, crew, .. } = open_town_at_four()
    [first, second] = complain_in_turn(clerk, "X X") else panic("there are two")
    found = report_shown(crew, first, "still_blocked", note: "Roots")
    expect correct(clerk, first, "Y").status() == 200
    expect clerk.get("/complaints").int_at("items.size") == 2

    wait_until("03-01T16:30")
    expect correct(clerk, second, "Y").text_at("waiting_since") == first.text_at("entered_at")
    expect planned(clerk) == "Y X"
    blockage = clerk.get("/complaints/{clerk.get("/complaints").text_at("items.2.id")}")
    expect blockage.text_at("manhole") == "X" and blockage.text_at("note") == "Roots"
    expect blockage.text_at("entered_by") == found.text_at("by")
    expect blockage.text_at("waiting_since") == written("03-01T16:30")

    expect correct(clerk, blockage, "Y").status() == 409 and planned(clerk) == "Y X"

    expect report_clear(crew, "X").status() == 201
    expect correct(clerk, blockage, "Y").text_at("error") == "complaint_closed"
    expect correct(clerk, complain(clerk, "X"), "Y").status() == 200 and planned(clerk) == "Y"
  })
}

test "a correction leaves a blockage a complaint whose search begins where the finding led" {
  with_server(() => {
    town = open_town_at_four()
    (finding, place) = each(("blocked_downstream", "K"), ("still_blocked", "J"))
    moved = correct_after_finding(town, finding)
    expect planned(town.clerk) == "X {place}"
    blockage = newest_complaint(town.clerk)
    expect blockage.text_at("manhole") == "J"
    expect blockage.text_at("waiting_since") == written("03-01T16:10")
    expect starts_of(town.clerk, [moved, blockage]) == "03-02T09:00 03-02T11:00"
  })
}

test "a blockage further down is looked for at its own manhole if that has since lost its pipe" {
  with_server(() => {
    Town { office, clerk, crew } = open_town_at_four()
    entered = complain(clerk, "J")
    expect report(crew, entered, "blocked_downstream").status() == 201
    expect put_manhole(office, "J", none).status() == 200
    expect correct(clerk, entered, "X").status() == 200 and planned(clerk) == "X J"
  })
}

test "a complaint that the service entered for a blockage can't be corrected" {
  with_server(() => {
    town = open_town_at_four()
    finding = each("blocked_downstream", "still_blocked")
    if each("by a report", "by a correction") == "by a report" {
      [a, _] = complain_in_turn(town.clerk, "A B") else panic("there are two")
      wait_until("03-02T10:30")
      expect report(town.crew, a, finding, ["A", "B"]).status() == 201
    } else {
      expect correct_after_finding(town, finding).status() == 200
    }

    blockage = newest_complaint(town.clerk)
    expect blockage.text_at("manhole") == "J"
    expect_uncorrectable(town, blockage)
    kill()
    start([])
    expect_uncorrectable(town, blockage)
  })
}
