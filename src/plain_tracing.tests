// A slow, plain version of tracing and merging, from README.md and NOTES.md. It shares no code with
// the service. Each check is given the state before and after one change.
import ./book { Complaint, Finding }
import ./plain_schedule { has_shared_stretch }
import ./state { State }
import ./town { Unit }

// What a change told the service.
pub data News {
  clear: List<Text> = [],
  finding: (Text, Finding)? = none,  // and the manhole that it's about
  seen_at: Moment? = none,           // when the crew looked, if it's a report
  rerouted: Text? = none,
  corrected: (Text, Text)? = none,  // a complaint, and the other manhole that it's moved to
}

// The last finding at each manhole that a crew has visited and nobody has since reported clear.
pub type Blocked = Map<Text, Finding>

// A report says nothing of a complaint that was entered in a later second than the crew looked.
pub fn News.bears_on(self, complaint: Complaint) -> Bool {
  seen_at = @seen_at else return true
  complaint.entered_at < Moment.from_seconds(seen_at.seconds()) + 1s
}

// The manhole and all that are below it, down to the outfall.
pub fn pipe_from(state: State, id: Str) -> List<Text> {
  below = state.manhole(id).drains_to else return [id]
  ["{id}"] + pipe_from(state, below)
}

// A blockage is looked for from `near` to `far` pipes below its overflow.
data Search { near: Int = 0, far: Int = 10 }

fn Search.after(take self, news: News, pipe: [Text]) -> Search {
  if news.rerouted is some(id) and pipe.find(id) is some(at) and at <= @far { return Search {} }
  if news.finding is some((id, finding)) and pipe.find(id) is some(at) and @near <= at <= @far {
    match finding {
      :still_blocked => self = Search { near: at, far: at }
      :blocked_downstream => self = Search {
        near: at + 1,
        far: if at < @far { @far } else { at + 11 },
      }
      :cleared | :no_blockage => {}
    }
  }

  flowing = pipe.find_where(id => news.clear.has(id)) else return self
  Search { near: if @near < flowing { @near } else { 0 }, far: min(@far, flowing - 1) }
}

pub fn check_trails(before: State, after: State, news: News, blocked: Blocked) {
  for (id, complaint) in after.open_complaints() {
    pipe = pipe_from(after, complaint.manhole)

    // A complaint that a finding or a correction enters has been found blocked, there or below.
    var search = if news.finding is none and news.corrected is none {
      Search {}
    } else if blocked.get(complaint.manhole) is some(:blocked_downstream) and pipe.size > 1 {
      Search { near: 1 }
    } else {
      Search { far: 0 }
    }

    if news.corrected is some((moved, _)) and moved == id {
      search = Search {}
    } else if before.complaints.get(id)?.trail is some(trail) {
      near = trail.passed.size
      search = Search { near, far: near + trail.suspects.size - 1 }
      if news.bears_on(complaint) {
        search = search.after(news, pipe_from(before, complaint.manhole))
      }
    }

    expect complaint.trail.passed == pipe[..search.near]
    expect complaint.trail.suspects == pipe.first_items(search.far + 1)[search.near..]
  }
}

// Work could be booked there with every unit in service, and given a truck if the town has none.
fn is_worth_a_visit(state: State, id: Str) -> Bool {
  var units = state.units.all().values()
  if not units.any(unit => unit.kind is :truck) {
    units.push(Unit { kind: :truck, in_service: true })
  }

  has_shared_stretch(state.site(id), units)
}

data Group { places: List<Text>, complaints: List<Text> }

// `under_way` has the manholes that crews have set out for, with bookings that still stand.
fn groups(before: State, after: State, under_way: [Text]) -> List<Group> {
  var singles = List<Group>()
  for (id, complaint) in after.open_complaints() {
    suspects = complaint.trail.suspects
    so_far = before.complaints.get(id)?.visit.map(visit => before.visit(visit).manhole)
    if so_far is some(manhole) and under_way.has(manhole) and suspects.has(manhole) {
      singles.push(Group { places: [manhole], complaints: [id] })
    } else {
      var places =
        suspects.filter(place => place == complaint.manhole or is_worth_a_visit(after, place))
      if places.is_empty() { places.push(suspects[0]) }
      singles.push(Group { places, complaints: [id] })
    }
  }

  var merged = List<Group>()
  for one in singles {
    meeting = one.places.filter_map(place => merged.find_where(group => group.places.has(place)))
    if meeting.first() is some(at) {
      merged[at].places.retain(place => one.places.has(place))
      merged[at].complaints.extend(one.complaints)
    } else {
      merged.push(one)
    }
  }

  merged
}

// Each group has one visit, at the first manhole that it shares, with its oldest waiting time. A
// complaint that has just been corrected brings only the time since it was entered.
pub fn check_merging(before: State, after: State, news: News, under_way: [Text]) {
  expected = groups(before, after, under_way).map(group => {
    times = group.complaints.map(id => {
      entered_at = after.complaint(id).entered_at
      if news.corrected is some((moved, _)) and moved == id { return entered_at }
      before.complaints.get(id)?.waiting_since else entered_at
    })

    (group.places[0], group.complaints.sorted(), times.sorted()[0])
  })

  planned = after.open_visits()
    .map(((_, visit)) => ("{visit.manhole}", visit.complaints.sorted(), visit.waiting_since))
  expect planned.sorted() == expected.sorted()
}
