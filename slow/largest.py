#!/usr/bin/env python3
"""Fills a built server to its quotas, and times the routes that then have the most to do.

Usage: slow/largest.py PROGRAM PORT
"""
import contextlib
import http.client
import json
import os
import subprocess
import sys
import tempfile
import time

MANHOLES, COMPLAINTS, UNITS = 50_000, 1_000, 100
SPACING = MANHOLES // COMPLAINTS  # too far apart to merge, so each complaint has its own visit
DAYS = ["mon", "tue", "wed", "thu", "fri", "sat", "sun"]


class Client:
    def __init__(self, port):
        self.connection = http.client.HTTPConnection("127.0.0.1", port)
        self.headers = {"content-type": "application/json"}
        login = self.send("POST", "/login", {"name": "office", "password": "a long password"})
        self.headers["authorization"] = "Bearer " + login["token"]

    def send(self, method, path, body=None, status=None):
        self.connection.request(method, path, None if body is None else json.dumps(body), self.headers)
        response = self.connection.getresponse()
        reply = response.read()
        assert response.status in ([status] if status else [200, 201, 204]), (path, reply)
        return json.loads(reply or "null")

    def timed(self, label, *request):
        began = time.monotonic()
        reply = self.send(*request)
        print(f"{time.monotonic() - began:6.3f} s  {label}", flush=True)
        return reply


def clock(minute):
    return f"{minute // 60:02}:{minute % 60:02}"


def manhole(below):
    return {"ward": "w", "road": "r", "opening_mm": 600, "depth_mm": 3000, "drains_to": below}


def road(windows):
    return {"name": "Road", "needs_traffic_help": True, "hours": windows}


def exercise(api, is_one_main):
    """The map is one long main, or else a separate sewer for each complaint."""
    api.send("PUT", "/wards/w", {"name": "Ward"})
    api.send("PUT", "/roads/r", road([{"days": DAYS, "from": "09:00", "to": "17:00"}]))
    api.send("PUT", "/fleet/truck", {"kind": "truck"})
    api.send("PUT", "/fleet/team", {"kind": "traffic_team"})
    for n in range(UNITS - 2):
        api.send("PUT", f"/fleet/robot{n}", {"kind": "robot", "min_opening_mm": 500, "max_depth_mm": 6000})
    for n in range(MANHOLES):
        is_outfall = n == 0 or (not is_one_main and n % SPACING == 0)
        api.send("PUT", f"/manholes/m{n}", manhole(None if is_outfall else f"m{n - 1}"))
    api.send("PUT", "/manholes/extra", manhole(None), 409)

    spots = [f"m{n}" for n in range(SPACING - 1, MANHOLES, SPACING)]
    for spot in spots[:-1]:
        api.send("POST", "/complaints", {"manhole": spot, "note": "മ" * 1000})
    api.timed("the last complaint", "POST", "/complaints", {"manhole": spots[-1]})
    api.send("POST", "/complaints", {"manhole": spots[0]}, 409)

    visits = api.timed("the visits", "GET", "/visits")["visits"]
    assert len(visits) == COMPLAINTS and all(visit["status"] == "booked" for visit in visits)
    api.timed("the wards", "GET", "/wards")
    api.timed("a page of complaints", "GET", "/complaints?limit=500")
    api.timed("a report", "POST", f"/visits/{visits[0]['id']}/report", {"finding": "blocked_downstream"})
    seen = {"seen_at": time.strftime("%Y-%m-%dT%H:%M:%SZ", time.gmtime())}
    api.timed("a clear manhole", "POST", f"/manholes/{spots[1]}/clear", seen)

    # The first report sent its visit to a manhole that has no complaint, and there's now room for one.
    moved = next(visit for visit in api.send("GET", "/visits")["visits"] if visit["manhole"] not in spots)
    api.timed("a new blockage", "POST", f"/visits/{moved['id']}/report", {"finding": "still_blocked"})
    api.send("POST", "/complaints", {"manhole": spots[0]}, 409)

    # The first report's manhole has one complaint. There's no room for another, until one is closed.
    only = api.send("GET", f"/visits/{visits[0]['id']}")["complaints"][0]
    correction = ("POST", f"/complaints/{only}/correct", {"manhole": spots[1]})
    api.timed("a correction that's refused", *correction, 409)
    api.send("POST", f"/manholes/{spots[2]}/clear", {})
    api.timed("a correction", *correction)
    shorter = {**manhole(f"m{4 * SPACING - 2}"), "work_minutes": 15}
    api.timed("less work", "PUT", f"/manholes/{spots[3]}", shorter)
    api.timed("a new pipe", "PUT", f"/manholes/{spots[-1]}", manhole(f"m{MANHOLES - 3}"))

    one_a_week = [{"days": ["sun"], "from": "09:00", "to": "11:00"}]
    api.timed("one visit a week", "PUT", "/roads/r", road(one_a_week))
    most_windows = [{"days": DAYS, "from": "09:00", "to": "11:00"}] * 28
    api.timed("the most windows", "PUT", "/roads/r", road(most_windows))

    # Each visit needs several of these, and they're out of order.
    short = [{"days": DAYS, "from": clock(n * 11 % 28 * 5), "to": clock(n * 11 % 28 * 5 + 5)} for n in range(28)]
    api.timed("the most windows to join", "PUT", "/roads/r", road(short))
    api.timed("no traffic help", "PUT", "/roads/r", {**road(short), "needs_traffic_help": False})
    api.timed("no truck", "DELETE", "/fleet/truck")


@contextlib.contextmanager
def serving():
    """Starts the program that the command line names on new data, and logs in as the office."""
    program, port = os.path.abspath(sys.argv[1]), sys.argv[2]
    with tempfile.TemporaryDirectory() as folder:
        settings = {"PORT": port, "OFFICE_NAME": "office", "OFFICE_PASSWORD": "a long password"}
        server = subprocess.Popen(
            [program], cwd=folder, env=settings, stdout=subprocess.PIPE, stderr=subprocess.DEVNULL
        )
        try:
            server.stdout.readline()
            yield Client(int(port))
        finally:
            server.terminate()
            server.wait()


if __name__ == "__main__":
    for is_one_main in [True, False]:
        print("One main" if is_one_main else "Separate sewers", flush=True)
        with serving() as api:
            exercise(api, is_one_main)
