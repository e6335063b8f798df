#!/usr/bin/env python3
"""Runs the built server with a site of 1,000 racks, kills it, and checks its reports.

PROGRAM and PORT come from the environment. The arguments are the hours of readings to post, the
number of changes during them, and the number planned for the future.
"""
import concurrent.futures
import datetime
import json
import os
import subprocess
import sys
import tempfile
import time
import urllib.error
import urllib.request

HOURS, CHANGES, PLANNED = [int(arg) for arg in sys.argv[1:]] or [6, 3, 1]
MINUTES = HOURS * 60
RACKS = 1000
BATCH = 10_000  # The most readings that one post may have.
START = datetime.datetime(2020, 1, 1)
CIRCUIT_WATTS = 6000
SPIKE = MINUTES // 2  # In this minute, r0 draws more than one of its circuits could carry alone.


def stamp(minute):
    return (START + datetime.timedelta(minutes=minute)).isoformat() + ".000Z"


def watts(rack, minute):
    """What each of the rack's cords drew."""
    return 3100 if (rack, minute) == (0, SPIKE) else 1000 + (rack * 7 + minute * 13) % 1000


def call(role, path, body=None, method=None, headers={}):
    request = urllib.request.Request(
        f"http://127.0.0.1:{os.environ['PORT']}{path}",
        method=method,
        data=body and json.dumps(body).encode(),
        headers={"authorization": f"Bearer token-of-the-{role}", "content-type": "application/json"}
        | headers,
    )
    with urllib.request.urlopen(request, timeout=150) as reply:
        return json.loads(reply.read() or "null")


def report(path, body=None, method=None):
    began = time.monotonic()
    found = call("planner", path, body, method)
    print(f"{time.monotonic() - began:6.2f} s  {path}", flush=True)
    return found


def start(folder):
    env = dict(os.environ, DATA=folder)
    for role in ["meter", "planner", "electrician"]:
        env[f"{role.upper()}_TOKENS"] = f"test:token-of-the-{role}"
    server = subprocess.Popen([os.environ["PROGRAM"]], env=env, stdout=subprocess.PIPE)
    assert server.stdout.readline(), "the server didn't start"
    return server


def wire_site():
    """On each side: a supply, 5 UPSs, 50 panels, and a circuit for each rack."""
    edits = []
    for side in "ab":
        edits.append({"type": "add_supply", "name": side, "rating_watts": 5_000_000})
        for kind, count, above, rating in [
            ("ups", 5, lambda i: side, 1_000_000),
            ("panel", 50, lambda i: f"{side}-ups{i // 10}", 100_000),
            ("circuit", RACKS, lambda i: f"{side}-panel{i // 20}", CIRCUIT_WATTS),
        ]:
            for i in range(count):
                name = f"{side}-{kind}{i}"
                edits.append(
                    {"type": "add_breaker", "name": name, "fed_by": above(i), "rating_watts": rating}
                )
    for i in range(RACKS):
        edits.append({"type": "add_rack", "name": f"r{i}", "a": f"a-circuit{i}", "b": f"b-circuit{i}"})
    call("electrician", "/changes", {"at": stamp(0), "edits": edits})

    dates = [stamp((i + 1) * MINUTES // (CHANGES + 1)) for i in range(CHANGES)]
    dates += [f"{2200 + i}-01-01T00:00:00Z" for i in range(PLANNED)]
    for i, at in enumerate(dates):
        move = {"type": "move_breaker", "name": f"a-circuit{i}", "fed_by": f"a-panel{49 - i % 49}"}
        call("electrician", "/changes", {"at": at, "edits": [move]})


def post_readings():
    step = BATCH // RACKS
    for first in range(0, MINUTES, step):
        batch = []
        for minute in range(first, first + step):
            at = stamp(minute)
            for rack in range(RACKS):
                drawn = watts(rack, minute)
                batch.append({"rack": f"r{rack}", "at": at, "a_watts": drawn, "b_watts": drawn})
        call("meter", "/readings", {"readings": batch})


def check_reports():
    window = f"from={stamp(0)}&to={stamp(MINUTES)}"
    busiest = sum(watts(rack, SPIKE) for rack in range(RACKS))
    load = report(f"/load?at={stamp(SPIKE)}&without=a")
    assert load["breakers"]["b"]["watts"] == {"exactly": 2 * busiest}

    supply = report(f"/peaks?{window}")["breakers"]["b"]
    assert supply["peak"]["watts"] == {"exactly": busiest} and supply["peak"]["at"] == stamp(SPIKE)
    assert supply["worst_failure"]["without"] == ["a"]

    found = report(f"/overloads?{window}")
    assert found["unknown_minutes"] == 0
    assert [(run["breaker"], run["from"], run["to"]) for run in found["overloads"]] == [
        (f"{side}-circuit0", stamp(SPIKE), stamp(SPIKE + 1)) for side in "ab"
    ]

    assert report(f"/gaps?{window}")["gaps"] == []
    assert len(report(f"/racks/r1/readings?{window}")["readings"]) == MINUTES

    found = report(f"/placements?{window}&watts=500")
    assert [verdict["rack"] for verdict in found["refused"]] == ["r0"]
    room = {verdict["rack"]: verdict["room_watts"] for verdict in found["recommended"]}
    assert room["r1"] == CIRCUIT_WATTS - 2 * max(watts(1, minute) for minute in range(MINUTES))


def this_minute():
    return datetime.datetime.now(datetime.timezone.utc).strftime("%Y-%m-%dT%H:%M:00.000Z")


def undated(placements, asked_at):
    """Today's wiring is dated by the minute of the request, so that alone may differ in a repeat."""
    for verdict in placements["recommended"] + placements["refused"]:
        if asked_at <= verdict["wiring_at"] <= this_minute():
            verdict["wiring_at"] = "today"
    return placements


def check_reservations():
    """100 servers are placed from one replay, while a meter keeps posting."""
    path = f"/placements?from={stamp(0)}&to={stamp(MINUTES)}&watts=800"
    first_choice = call("planner", path)["recommended"][0]["rack"]
    servers = [{"name": f"s{i}", "watts": 800} for i in range(100)]
    wanted = {"from": stamp(0), "to": stamp(MINUTES), "servers": servers}
    with concurrent.futures.ThreadPoolExecutor() as pool:
        pending = pool.submit(report, "/reservations", wanted)
        posts, slowest = 0, 0
        while not concurrent.futures.wait([pending], timeout=0.05).done:
            began = time.monotonic()
            late = {"rack": "r0", "at": stamp(MINUTES + 60 + posts), "a_watts": 1}
            call("meter", "/readings", {"readings": [late]})
            posts, slowest = posts + 1, max(slowest, time.monotonic() - began)
    made = pending.result()["reservations"]
    print(f"{slowest:6.2f} s  the slowest of {posts} posts of readings meanwhile", flush=True)
    assert [each["name"] for each in made] == [each["name"] for each in servers]
    assert made[0]["rack"] == first_choice

    # If one side fails, the other's circuit has all of a rack's load and its reservations.
    asked_at = this_minute()
    found = report(path)
    assert found["at_risk"] == []
    room = {each["rack"]: each["room_watts"] for each in found["recommended"] + found["refused"]}
    for rack in {each["rack"] for each in made}:
        peak = 2 * max(watts(int(rack[1:]), minute) for minute in range(MINUTES))
        reserved = sum(each["watts"] for each in made if each["rack"] == rack)
        assert 0 <= room[rack] == CIRCUIT_WATTS - peak - reserved

    # The first restore makes the second replay the whole window. They leave every room as it was.
    for each in made[:2]:
        call("planner", f"/reservations/{each['id']}/cancel", method="POST")
    for each in made[:2]:
        report(f"/reservations/{each['id']}/restore", method="POST")
    assert undated(call("planner", path), asked_at) == undated(found, asked_at)

    for each in made:
        call("planner", f"/reservations/{each['id']}/cancel", method="POST")


def check_maxima_and_removal():
    """r0 passes its maximum halfway, which costs a second replay. r1 is due to go, and r2 has a gap."""
    limits = [{"type": "set_max_watts", "name": f"r{i}", "max_watts": 4000} for i in range(RACKS)]
    call("electrician", "/changes", {"at": stamp(0), "edits": limits})
    removal = {"at": "2200-01-01T00:00:00.000Z", "edits": [{"type": "remove_rack", "name": "r1"}]}
    call("electrician", "/changes", removal)
    call("electrician", f"/racks/r2/readings?from={stamp(0)}&to={stamp(1)}", method="DELETE")

    found = report(f"/placements?from={stamp(0)}&to={stamp(MINUTES)}&watts=500")
    assert found["over_max"] == [{"rack": "r0", "at": stamp(SPIKE), "watts": 6200, "max_watts": 4000}]
    assert [(verdict["rack"], verdict.get("removed_at")) for verdict in found["refused"]] == [
        ("r0", None),
        ("r1", removal["at"]),
    ]
    room = {verdict["rack"]: verdict["room_watts"] for verdict in found["recommended"]}
    assert room["r2"] == CIRCUIT_WATTS - 4000 and found["assumed_minutes"] == 1


def check_quick_answers():
    """A repeat and two mistakes are answered while another request replays unread days."""
    def reserve(name, rack, headers={}):
        servers = [{"name": name, "watts": 100, "rack": rack}]
        wanted = {"from": stamp(-max(MINUTES, 2 * 24 * 60)), "to": stamp(0), "servers": servers}
        try:
            return call("planner", "/reservations", wanted, headers=headers)
        except urllib.error.HTTPError as refusal:
            assert refusal.code == 409
            return json.load(refusal)["error"]

    key = {"idempotency-key": "the-first-request"}
    first = reserve("keyed", "r5", key)
    with concurrent.futures.ThreadPoolExecutor() as pool:
        pending = pool.submit(reserve, "long", "r6")
        time.sleep(0.2)
        began = time.monotonic()
        replies = [reserve("keyed", "r5", key), reserve("keyed", "r5"), reserve("other", "R5")]
        print(f"{time.monotonic() - began:6.2f} s  a repeat and two mistakes", flush=True)
        assert replies == [first, "already_reserved", "no_such_rack"] and not pending.done()
    assert [made["rack"] for made in pending.result()["reservations"]] == ["r6"]


def check_longest_strike():
    """The store's rules look at every row that a strike changes, and this one changes the most."""
    year = 366 * 24 * 60
    batch = [{"rack": "faulty", "at": stamp(at), "a_watts": 1} for at in range(-60, year + 1, 60)]
    call("meter", "/readings", {"readings": batch})
    path = "/racks/faulty/readings"
    call("electrician", f"{path}?from={stamp(0)}&to={stamp(year)}", method="DELETE")
    for first, left in [(-60, -60), (1, year)]:
        found = call("planner", f"{path}?from={stamp(first)}&to={stamp(first + year)}")
        assert [reading["at"] for reading in found["readings"]] == [stamp(left)]


def check_made_up_racks():
    """A meter that makes up half a million racks stops neither the reports nor the real meters."""
    def is_accepted(racks):
        batch = [{"rack": rack, "at": stamp(MINUTES), "a_watts": 1} for rack in racks]
        try:
            call("meter", "/readings", {"readings": batch})
            return True
        except urllib.error.HTTPError as refusal:
            assert refusal.code == 409
            return False

    accepted = [is_accepted(f"x{post}-{i}" for i in range(BATCH)) for post in range(50)]
    assert is_accepted(f"r{rack}" for rack in range(RACKS))
    assert report(f"/load?at={stamp(MINUTES)}")["breakers"]["a"]["watts"] == {"exactly": RACKS}
    assert accepted == [True] * 2 + [False] * 48


with tempfile.TemporaryDirectory(dir=".") as folder:
    server = start(folder)
    try:
        wire_site()
        post_readings()
        server.kill()
        server.wait()
        server = start(folder)
        check_reports()
        check_reservations()
        check_maxima_and_removal()
        check_quick_answers()
        check_longest_strike()
        check_made_up_racks()
        server.terminate()
        assert server.wait(30) == 0
    finally:
        server.kill()
        server.wait()
