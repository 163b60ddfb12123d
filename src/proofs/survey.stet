// Why what the roster says of shifts is what the rules for a booking ask.
part of survey

proof fn staffed_by_lists(site: Site, fleet: Fleet, units: Units, time: Int) {
  require are_ready_units(site, fleet, units)

  spec work = site.manhole.work_minutes
  claim is_staffed(site, fleet, time)
    == (hours.can_start(site.road.hours, time, work)
      and (any id in units.robots { is_on_shift(fleet, id, time, work) })
      and (any id in units.trucks { is_on_shift(fleet, id, time, work) })
      and (not site.road.needs_traffic_help
        or any id in units.teams { is_on_shift(fleet, id, time, work) }))
}
