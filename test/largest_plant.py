#!/usr/bin/env python3
"""Draws the largest plant that's allowed on the built server, and isolates its conveyor."""
import http.cookiejar
import json
import os
import subprocess
import urllib.request

COLUMNS, ROWS, MAX_CABLES = 12, 10, 200
EMAIL, PASSWORD = "admin@example.com", "a-long-password"

browser = urllib.request.build_opener(
    urllib.request.ProxyHandler({}), urllib.request.HTTPCookieProcessor(http.cookiejar.CookieJar())
)


def call(export, **arguments):
    request = urllib.request.Request(
        f"{os.environ['URL']}/_calls/{export}",
        json.dumps(arguments).encode(),
        {"content-type": "application/json"},
    )
    with browser.open(request, timeout=30) as reply:
        return json.load(reply)


def draw(plant_id):
    """Fills the grid with one chain of switches, and lays the spare cables as bypasses."""
    kinds = ["mains"] + ["switch"] * (COLUMNS * ROWS - 2) + ["conveyor"]
    ids = []
    for i, kind in enumerate(kinds):
        spot = {"column": i % COLUMNS, "row": i // COLUMNS}
        ids.append(call("design/add_part", plant_id=plant_id, kind=kind, spot=spot))

    cables = list(zip(ids, ids[1:])) + list(zip(ids, ids[2:]))
    for start, end in cables[:MAX_CABLES]:
        call("design/join", plant_id=plant_id, **{"from": start, "to": end})
    return ids


def test_and_ask(plant_id, conveyor_id):
    """Returns the test's reading, and whether she's then cleared."""
    reading = call("requests/test_for_dead", plant_id=plant_id, conveyor=conveyor_id)
    return reading, call("requests/ask", plant_id=plant_id, conveyor=conveyor_id)


def exercise():
    call("account/sign_in", email=EMAIL, password=PASSWORD)
    plant_id = call("plants/create", name="Largest")
    ids = draw(plant_id)
    me = call("people/list")[0]["id"]
    call("exercise/assign", plant_id=plant_id, trainee_ids=[me], conveyor_id=ids[-1], repair="")

    # The first switch is bypassed, so it takes the second too.
    for switch_id, expected in [(ids[1], ("live", False)), (ids[2], ("dead", True))]:
        call("work/turn", plant_id=plant_id, switch_id=switch_id, is_on=False)
        call("work/hang_lock", plant_id=plant_id, switch_id=switch_id)
        assert test_and_ask(plant_id, ids[-1]) == expected

    # The daily limits leave room to lock off every other switch too, and ask after each.
    for switch_id in ids[3:-1]:
        call("requests/hand_back", plant_id=plant_id, conveyor=ids[-1], is_repaired=False)
        call("work/turn", plant_id=plant_id, switch_id=switch_id, is_on=False)
        call("work/hang_lock", plant_id=plant_id, switch_id=switch_id)
        assert test_and_ask(plant_id, ids[-1]) == ("dead", True)

    # Her last request has every one of those turns.
    number = len(call("history/requests", plant_id=plant_id))
    replay = call("history/replay", plant_id=plant_id, trainee_id=me, number=number)
    assert len(replay["floor"]["turned_off_by"]) == len(ids) - 2

    # Closing it stops her work, and leaves all of those locks.
    call("plants/set_closed", id=plant_id, is_closed=True, named_ids=[me])
    assert len(call("plants/one", id=plant_id)["floor"]["circuit"]["locks"]) == len(ids) - 2
    [warning] = call("warnings/mine")
    assert warning["reason"] == "closed"
    call("warnings/answer", plant_id=plant_id, request_number=warning["request_number"])
    assert call("warnings/mine") == []

    # In a copy with every switch welded, one refusal finds them all.
    plant_id = call("plants/make_copy", id=plant_id)
    call("exercise/assign", plant_id=plant_id, trainee_ids=[me], conveyor_id=ids[-1], repair="")
    for switch_id in ids[1:-1]:
        call("exercise/set_welded", plant_id=plant_id, switch_id=switch_id, is_welded=True)
        call("work/hang_lock", plant_id=plant_id, switch_id=switch_id)
    assert call("work/my_job", plant_id=plant_id)["floor"]["welded"] == []
    assert test_and_ask(plant_id, ids[-1]) == ("live", False)
    assert call("work/my_job", plant_id=plant_id)["floor"]["welded"] == ids[1:-1]


settings = {**os.environ, "DATA": "data", "ADMIN_EMAIL": EMAIL, "ADMIN_PASSWORD": PASSWORD}
with subprocess.Popen([os.environ["PROGRAM"]], env=settings, stdout=subprocess.PIPE) as server:
    try:
        assert server.stdout.readline().startswith(b"ready")
        exercise()
    finally:
        server.terminate()
