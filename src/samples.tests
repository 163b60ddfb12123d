// Sites and fleets for the tests. Minute 0 is the start of a Monday.
import ./booking { Fleet, Site }
import ./hours { Weekday, Window }
import ./town { Kind, Manhole, Millimetres, Road, Robot, Unit }

// A visit takes two hours.
pub fn site(
  from: Str = "09:00",
  to: Str = "17:00",
  opening_mm: Millimetres = 600,
  depth_mm: Millimetres = 3_000,
  needs_traffic_help: Bool = false,
) -> Site {
  window = Window.between(copy Weekday.all[..], from, to) else panic("that's a window")
  Site {
    manhole: Manhole {
      ward: "w",
      road: "r",
      opening_mm,
      depth_mm,
      work_minutes: 120,
      drains_to: none,
    },
    road: Road { name: "Road", hours: [window], needs_traffic_help },
  }
}

// "slim" passes a narrower opening than "deep" does, but doesn't reach as far. Other units are
// trucks or traffic teams, as their ids say.
pub fn fleet_of(ids: Str) -> Fleet {
  Map.of(ids.words().list(), id => ("{id}", Unit { kind: kind_of(id), in_service: true }))
}

fn kind_of(id: Str) -> Kind {
  if id == "slim" {
    return :robot(Robot { min_opening_mm: 450, max_depth_mm: 4_000 })
  }

  if id == "deep" {
    return :robot(Robot { min_opening_mm: 600, max_depth_mm: 9_000 })
  }

  if id.starts_with("truck") { :truck } else { :traffic_team }
}
