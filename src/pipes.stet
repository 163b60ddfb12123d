// Which manholes are downstream of which.
import server/store
import ./state { State }
import ./town { Manhole }

pub type PipeMap = store.Table<Text, Manhole>

spec fn below(map: PipeMap, id: Text) -> Text? {
  manhole = map.row(id) else return none
  next = manhole.drains_to else return none
  some(next)
}

// On the map, water from `upper` reaches `lower` through at most this many pipes.
pub spec fn drains(map: PipeMap, upper: Text, lower: Text, steps: Int) -> Bool {
  claim if result { steps > 0 }
  decreases max(steps, 0)

  next = below(map, upper) else return false
  steps > 0 and (next == lower or drains(map, next, lower, steps - 1))
}

// If `lower` is downstream of `upper`, then `next` is on the way there.
pub spec fn is_on_the_way(map: PipeMap, upper: Text, next: Text?, lower: Text, steps: Int) -> Bool {
  if drains(map, upper, lower, steps) {
    next is some(id) and (id == lower or drains(map, id, lower, steps - 1))
  } else {
    true
  }
}

// For each of the manholes, finds the nearest other one of them downstream, however far that is.
pub fn links_downstream(state: State, manholes: [Text]) -> Map<Text, Text> {
  claim every _, next in result { manholes.has(next) }

  // Following the links from one of them passes every other that's downstream of it.
  claim every upper in manholes {
    every lower in manholes {
      every steps: Size {
        is_on_the_way(state.manholes, upper, result.get(upper), lower, steps)
      }
    }
  }

  // Where each walk's manholes led is remembered, so that a long main is walked only once.
  var leads_to = Map<Text, Text?>(), links = Map<Text, Text>()
  for at, id in manholes {
    invariant every key, found in leads_to { manholes.has(key) and found == some(key) }
    invariant every i in 0..at { leads_to.has(manholes[i]) }

    leads_to[id] = some(id)
  }

  for at, manhole in manholes {
    invariant is_faithful(state.manholes, manholes, leads_to)
    invariant every _, found in leads_to {
      if found is some(id) { manholes.has(id) }
    }

    invariant every _, next in links { manholes.has(next) }
    invariant every i in 0..at {
      leads(state.manholes, leads_to, manholes[i], links.get(manholes[i]))
    }

    invariant every id, next in links { leads(state.manholes, leads_to, id, some(next)) }

    spec known_before = leads_to
    (walked, found) = walk(state, leads_to, manhole)
    for done, id in walked {
      invariant every key: Text {
        leads_to.get(key)
          == if walked[..done].has(key) { some(found) } else { known_before.get(key) }
      }

      leads_to[id] = found
    }

    prove every i in 0..walked.size { leads(state.manholes, leads_to, walked[i], found) }
    prove leads(state.manholes, leads_to, manhole, found)
    if found is some(id) { links[manhole] = id }
  }

  prove every upper in manholes {
    every lower in manholes {
      every steps: Size {
        is_on_the_way(state.manholes, upper, links.get(upper), lower, steps)
      }
    }
  } by {
    skips_none(state.manholes, manholes, leads_to, upper, links.get(upper), lower, steps)
  }

  links
}

// Goes down from the manhole until it meets one that's known. Returns those in between, and where
// they lead.
fn walk(state: State, leads_to: Map<Text, Text?>, manhole: Text) -> (List<Text>, Text?) {
  claim every id in result.0 { not leads_to.has(id) }
  claim every i in 0..result.0.size {
    below(state.manholes, if i == 0 { manhole } else { result.0[i - 1] }) == some(result.0[i])
  }

  claim leads(state.manholes, leads_to, result.0.last() else manhole, result.1)

  var walked = List<Text>(), next = state.manhole(manhole).drains_to
  while next is some(id) {
    invariant next == below(state.manholes, walked.last() else manhole)

    if leads_to.get(id) is some(known) { return (walked, known) }
    walked.push(id)
    next = state.manhole(id).drains_to
  }

  (walked, none)
}

// The manhole just below this one is remembered to lead to `found`.
spec fn leads(map: PipeMap, leads_to: Map<Text, Text?>, id: Text, found: Text?) -> Bool {
  if below(map, id) is some(next) { leads_to.get(next) == some(found) } else { found is none }
}

// Each of the manholes leads to itself, and any other leads where the one below it does.
spec fn is_faithful(map: PipeMap, manholes: [Text], leads_to: Map<Text, Text?>) -> Bool {
  (every id in manholes { leads_to.get(id) == some(some(id)) })
    and every id, found in leads_to { manholes.has(id) or leads(map, leads_to, id, found) }
}

proof fn skips_none(
  map: PipeMap,
  manholes: [Text],
  leads_to: Map<Text, Text?>,
  upper: Text,
  found: Text?,
  lower: Text,
  steps: Int,
) {
  require is_faithful(map, manholes, leads_to), leads(map, leads_to, upper, found)
  require manholes.has(lower)
  claim is_on_the_way(map, upper, found, lower, steps)
  decreases max(steps, 0)

  if steps > 0 and below(map, upper) is some(next) and not manholes.has(next) {
    skips_none(map, manholes, leads_to, next, found, lower, steps - 1)
    if found is some(id) { one_more_pipe(map, id, lower, steps - 2) }
  }
}

proof fn one_more_pipe(map: PipeMap, upper: Text, lower: Text, steps: Int) {
  claim if drains(map, upper, lower, steps) { drains(map, upper, lower, steps + 1) }
  decreases max(steps, 0)

  if steps > 0 and below(map, upper) is some(next) { one_more_pipe(map, next, lower, steps - 1) }
}
