// Callers who act at the same time, and a server that fails while they do.
import tasks
import server/scenarios { Reply, TestClient }
import ../main { with_server }
import ./helpers {
  close, complain, correct, latest, open_town, open_town_at_four, planned, put_shifts, report_clear,
  report_shown, shift, start_of, status_of, Town, truck, wait_until,
}

with scenarios

fn complain_once(clerk: TestClient, manhole: Str) -> Reply {
  complain(clerk.with_header("idempotency-key", "key-{manhole}"), manhole)
}

test "complaints that are entered at once still share one visit" {
  with_server(() => {
    Town { clerk, crew, .. } = open_town()
    callers = [(clerk, "A"), (clerk, "B"), (crew, "C")]
    replies =
      simulate(only: [], () => tasks.map_index(3, at => complain(callers[at].0, callers[at].1)))
    expect replies.all(reply => reply.status() == 201)
    expect planned(clerk) == "K" and clerk.get("/visits").int_at("visits.0.complaint_count") == 3
  })
}

test "a complaint that races a closure and a change of shifts is booked around both" {
  with_server(() => {
    Town { office, clerk, .. } = open_town_at_four()
    replies = simulate(only: [], () => tasks.map_index(3, at => match at {
      0 => complain(clerk, "X")
      1 => close(office, "c", "03-02T00:00", "03-03T00:00")
      else => put_shifts(office, "truck-1", truck, [shift("13:00", "18:00")])
    }))

    expect replies.map(reply => reply.status()) == [201, 200, 200]
    expect start_of(clerk, replies[0]) == "03-03T13:00"
  })
}

test "when two report on the same visit, only one is accepted" {
  with_server(() => {
    Town { office, clerk, crew } = open_town()
    shown = complain(clerk, "A")
    callers = [crew, office]
    statuses = simulate(only: [], () => {
      tasks.map_index(2, at => report_shown(callers[at], shown, "blocked_downstream").status())
    })

    expect statuses.has(201) and statuses.has(409)
    expect planned(clerk) == "J"
  })
}

test "a complaint that races two late reports stays open, and the blockage is entered once" {
  with_server(() => {
    Town { clerk, crew, .. } = open_town_at_four()
    _ = complain(clerk, "A")
    shown = complain(clerk, "B")
    wait_until("03-02T13:30")
    replies = simulate(only: [], () => tasks.map_index(3, at => match at {
      0 => report_shown(crew, shown, "still_blocked", ["A", "B"])
      1 => report_shown(crew, shown, "still_blocked", ["B", "A"])
      else => complain(clerk, "A")
    }))

    expect replies.map(reply => reply.status()).sorted() == [201, 201, 409]
    expect status_of(clerk, [replies[2]]) == "open"
    expect planned(clerk) == "J" and clerk.get("/complaints").int_at("items.size") == 2
  })
}

test "a clerk who races the office doesn't take a complaint back from another ward" {
  with_server(() => {
    Town { office, clerk, .. } = open_town_at_four()
    x = complain(clerk, "X")
    replies = simulate(only: [], () => tasks.map_index(2, at => {
      if at == 0 { correct(office, x, "W") } else { correct(clerk, x, "Y") }
    }))

    expect replies[0].status() == 200
    expect replies[1].status() == 403 or replies[1].text_at("manhole") == "Y"
    expect latest(clerk, x).text_at("entered_manhole") == "X" and planned(clerk) == "W"
  })
}

test "a complaint that's corrected as its old manhole is reported clear is moved or closed" {
  with_server(() => {
    Town { clerk, crew, .. } = open_town_at_four()
    x = complain(clerk, "X")
    statuses = simulate(only: [], () => tasks.map_index(2, at => {
      if at == 0 { correct(clerk, x, "Y").status() } else { report_clear(crew, "X").status() }
    }))

    now = latest(clerk, x)
    outcome = (statuses, now.text_at("manhole"), now.text_at("status"))
    expect outcome is ([200, 201], "Y", "open") | ([409, 201], "X", "closed")
  })
}

test "whatever fails, an acknowledged complaint is kept and a retry doesn't enter it twice" {
  set_time_limit(5m)
  with_server(() => {
    Town { clerk, .. } = open_town()
    manholes = ["A", "B"]
    replies = simulate(() => tasks.map_index(2, at => complain_once(clerk, manholes[at])))
    for reply in replies {
      if reply.end is :status(201) { expect latest(clerk, reply).text_at("status") == "open" }
    }

    for manhole in manholes { expect complain_once(clerk, manhole).status() == 201 }
    expect clerk.get("/complaints").int_at("items.size") == 2 and planned(clerk) == "J"
  })
}
