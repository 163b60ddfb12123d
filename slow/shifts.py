#!/usr/bin/env python3
"""Times changes at the quotas, with 28 shifts on every unit and 200 closures.

Usage: slow/shifts.py PROGRAM PORT
"""
import datetime
import random

from largest import COMPLAINTS, DAYS, MANHOLES, UNITS, clock, road, serving

ROADS, CLOSURES, SEWER = 10_000, 200, MANHOLES // COMPLAINTS
SLOT = 1440 // 28  # Each of a unit's shifts has this many minutes of the day to itself.
TODAY = datetime.datetime.now(datetime.timezone.utc).replace(hour=0, minute=0, second=0, microsecond=0)


def window(opens, length, days=DAYS):
    return {"days": days, "from": clock(opens % 1440), "to": clock((opens + length) % 1440)}


def every_slot(offset, length):
    return [window(n * SLOT + offset, length) for n in range(28)]


ALWAYS = every_slot(0, SLOT + 30)


def fill(api):
    """Hardly any two manholes have the same road, length of work and robots that fit."""
    rng = random.Random(1)
    api.send("PUT", "/wards/w", {"name": "Ward"})
    for n in range(ROADS):
        api.send("PUT", f"/roads/r{n}", road(every_slot(n % 3, SLOT + 30)))
    for n in range(MANHOLES):
        api.send("PUT", f"/manholes/m{n}", {
            "ward": "w",
            "road": f"r{rng.randrange(ROADS)}",
            "opening_mm": 550 + rng.randrange(50),
            "depth_mm": 3000 + rng.randrange(50),
            "work_minutes": 15 + rng.randrange(10),
            "drains_to": f"m{n - 1}" if n % SEWER else None,
        })
    for n in range(SEWER - 1, MANHOLES, SEWER):
        api.send("POST", "/complaints", {"manhole": f"m{n}"})


def put_fleet(api, label, robots, trucks, teams):
    """Each list has its units' shifts. The narrower a robot is, the less deep it goes.

    Planning has little to do without a traffic team, so those are the first to go and the last to come.
    """
    for unit in sorted(api.send("GET", "/fleet")["units"], key=lambda unit: unit["kind"] != "traffic_team"):
        api.send("DELETE", f"/fleet/{unit['id']}")
    units = []
    for n, shifts in enumerate(robots):
        size = 500 + (50 + n) % 100
        units.append((f"robot{n}", {"kind": "robot", "min_opening_mm": size, "max_depth_mm": 2550 + size}, shifts))
    units += [(f"truck{n}", {"kind": "truck"}, shifts) for n, shifts in enumerate(trucks)]
    units += [(f"team{n}", {"kind": "traffic_team"}, shifts) for n, shifts in enumerate(teams)]
    assert len(units) == UNITS
    *others, last = [("PUT", f"/fleet/{name}", {**body, "shifts": shifts}) for name, body, shifts in units]
    for request in others:
        api.send(*request)
    api.timed(label, *last)


def put_closures(api, label, closure):
    """`closure` gives the nth one's first and last hour from today, and its other fields."""
    api.send("DELETE", "/fleet/team0")
    for n in range(CLOSURES):
        first, last, fields = closure(n)
        start, end = ((TODAY + datetime.timedelta(hours=hour)).isoformat() for hour in [first, last + 1])
        api.send("PUT", f"/closures/c{n}", {"from": start, "to": end, **fields})
    api.timed(label, "PUT", "/fleet/team0", {"kind": "traffic_team", "shifts": ALWAYS})
    api.timed("  a closure", "PUT", f"/closures/c{n}", {"from": start, "to": end, **fields})
    api.timed("  the list", "GET", "/closures")
    api.timed("  one fewer", "DELETE", f"/closures/c{n}")


def exercise(api):
    rng, month = random.Random(2), 31 * 24
    early, late = every_slot(0, 25), every_slot(25, 25)

    def drawn(count):
        return [every_slot(rng.randrange(SLOT), 15 + rng.randrange(30)) for _ in range(count)]

    put_fleet(api, "shifts that are never shared", [early] * 98, [late], [ALWAYS])
    weekly = late[:27] + [window(0, 25, ["sun"])]
    put_fleet(api, "a shift that's shared once a week", [early] * 98, [weekly], [ALWAYS])
    put_fleet(api, "staggered shifts", drawn(45), drawn(45), drawn(10))

    # Each of the two crews has one unit that it can't do without, and many spare ones.
    put_fleet(api, "two crews that take turns", [late] + [early] * 48, [early] + [late] * 49, [ALWAYS])
    for months in [1, 100]:
        put_closures(api, f"both crews closed for {months} months", lambda n: (
            n // 2 % months * month, (n // 2 % months + 1) * month - 1, {"unit": ["robot0", "truck0"][n % 2]}
        ))

    put_closures(api, "both closed for 6 months, and service days for the rest", lambda n: (
        (n // 2 * month, (n // 2 + 1) * month - 1, {"unit": ["robot0", "truck0"][n % 2]}) if n < 12
        else (24 * (n - 11), 24 * (n - 10) - 1, {"unit": f"robot{1 + n % 48}"})
    ))

    put_fleet(api, "staggered shifts and one truck", drawn(98), [ALWAYS], [ALWAYS])
    put_closures(api, "the town closed for years", lambda n: (n * month, (n + 1) * month - 1, {}))
    put_closures(api, "the town closed for most of each day", lambda n: (24 * n + 24, 24 * n + 46, {}))


if __name__ == "__main__":
    with serving() as api:
        fill(api)
        exercise(api)
