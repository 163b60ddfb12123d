fn window(take days: Days, from: Str, to: Str) -> Window {
  Window.between(days, from, to) else panic("that's a window")
}

fn at(day: Weekday, hour: Int) -> Minute { day.days_after_monday * minutes_per_day + hour * 60 }

fn next_start(windows: [Window], from: Minute, work: WorkMinutes) -> Minute? {
  Starts(windows, work).next(from)
}

test "work has to end by closing time" {
  mornings = [window([:mon, :wed], "09:00", "12:00")]
  expect next_start(mornings, at(:mon, 7), 120) == at(:mon, 9)
  expect next_start(mornings, at(:mon, 10), 120) == at(:mon, 10)
  expect next_start(mornings, at(:mon, 10) + 1, 120) == at(:wed, 9)
  expect next_start(mornings, at(:thu, 0), 120) == at(:mon, 9) + minutes_per_week
  expect next_start(mornings, at(:mon, 7), 181) is none
  expect next_start([], at(:mon, 7), 15) is none
}

test "Sunday night's window runs into Monday" {
  night = [window([:sun], "22:00", "05:00")]
  expect permit(night, at(:mon, 3), 120)
  expect not permit(night, at(:mon, 4), 120) and not permit(night, at(:sun, 3), 120)
}

test "windows that touch or overlap are one stretch, and a minute's gap parts them" {
  (opens, start) = each(("09:30", some(at(:tue, 9))), ("10:00", some(at(:tue, 9))), ("10:01", none))
  morning = [window([:tue], opens, "11:00"), window([:tue], "09:00", "10:00")]
  expect next_start(morning, 0, 120) == start
  expect permit(morning, at(:tue, 9), 120) == (start is not none)
}

test "a window needs two different, real times" {
  expect Window.between([:mon], "00:00", "24:00")?.length == minutes_per_day
  expect Window.between([:mon], "09:00", each("09:00", "24:01", "9:00", "10:60", "+1:00", ""))
    is none
  expect Window.between([:mon], "24:00", "05:00") is none
}

test "a window shows the times that it was made from" {
  (from, to) = each(("22:00", "05:30"), ("00:00", "24:00"), ("09:05", "17:00"))
  shown = window([:fri], from, to)
  expect shown.from() == from and shown.to() == to
}

test "no permitted start is passed over" (windows: List<Window>, from: u16, work: WorkMinutes) {
  few = windows.first_items(3)
  var first: Minute? = none
  for start in reverse Int(from)..Int(from) + minutes_per_week {
    if permit(few, start, work) { first = start }
  }

  expect next_start(few, from, work) == first
}

test "one unit's shifts join up, and two units' don't" {
  (early, late) = (window([:sun], "15:00", "23:00"), window([:sun], "23:00", "07:00"))
  night = Starts([window([:sun], "22:00", "05:00")], 120)
  var cover = Stretches([early]).cover()
  expect night.within(cover, 120).is_empty()
  cover.add(Stretches([late]).cover())
  expect night.within(cover, 120).next(at(:sun, 0)) == at(:sun, 23)
  expect night.within(Stretches([late, early]).cover(), 120).next(at(:sun, 0)) == at(:sun, 22)
}

test "the starts that hours and shifts share are just those that both permit" (
  road: List<Window>,
  units: List<List<Window>>,
  work: WorkMinutes,
) {
  (open, few) = (road.first_items(3), units.first_items(3).map(each => copy each.first_items(3)))
  var cover = Cover()
  for shifts in few { cover.add(Stretches(shifts).cover()) }
  with_any = Starts(open, work).within(cover, work)
  with_each = few.map(shifts => Starts(open, work).intersection(Starts(shifts, work)))
  for time in 0..minutes_per_week {
    expected = few.map(shifts => permit(open, time, work) and permit(shifts, time, work))
    expect (with_any.next(time) == time) == expected.has(true)
    expect with_each.map(starts => starts.next(time) == time) == expected
  }
}
