#!/usr/bin/env python3
"""Sends the built server the largest design that it allows, and then wires sixty houses at once."""
import json
import os
import subprocess
import time
import urllib.error
import urllib.request
from concurrent.futures import ThreadPoolExecutor

TOKEN = "the admin's token for this script"


def call(method, path, body=None, status=200, is_timed=True):
    request = urllib.request.Request(
        os.environ["URL"] + path,
        data=None if body is None else json.dumps(body).encode(),
        headers={"authorization": f"Bearer {TOKEN}", "content-type": "application/json"},
        method=method,
    )
    started = time.monotonic()
    try:
        reply = urllib.request.urlopen(request, timeout=60)
    except urllib.error.HTTPError as refusal:
        reply = refusal

    text = reply.read()
    assert reply.status == status, (method, path[:60], reply.status, text[:300])
    if is_timed:
        print(f"{time.monotonic() - started:5.2f} s {len(text):>9} B  {method} {path[:60]}")
    return json.loads(text)


def wait_until_ready():
    for _ in range(300):
        try:
            return urllib.request.urlopen(os.environ["URL"] + "/healthz", timeout=5)
        except OSError:
            time.sleep(0.1)
    raise TimeoutError("the server didn't start")


def code(prefix, number=0):
    return f"{prefix}-{number}-".ljust(40, "x")


NAME = "n" * 100
ROOM, CIRCUIT = code("room"), code("circuit")


def point(kind):
    at = {"room": ROOM, "side": "left", "side_mm": 100000, "front_mm": 100000, "height_mm": 100000}
    return {"kind": kind, "fitting": NAME, "circuit": CIRCUIT, "at": at}


def design(outlets, lights):
    """One room and one circuit, with one switch for all of the lights."""
    points = {code("switch"): point("switch")}
    points |= {code("outlet", i): point("outlet") for i in range(outlets)}
    points |= {code("light", i): point("light") for i in range(lights)}
    standard = {
        "rooms": {ROOM: {"name": NAME, "floor": 0}},
        "circuits": {CIRCUIT: {"name": NAME, "amps": 20}},
        "points": points,
        "links": [{"switch": code("switch"), "light": code("light", i)} for i in range(lights)],
    }
    return {"name": NAME, "standard": standard}


def new_outlets(option, count):
    return [
        {"action": "add_point", "code": code(f"extra-{option}", i), "point": point("outlet")}
        for i in range(count)
    ]


def largest_house():
    """5,000 things in the plan, and 200 options with 5,000 changes, all chosen and then reworked."""
    call("PUT", "/house-types/big", design(3998, 500), status=400)
    call("PUT", "/house-types/big", design(0, 0))
    options = [code("option", i) for i in range(200)]
    for i, option in enumerate(options):
        if i == 199:
            call("PUT", "/house-types/big", design(3997, 500))
        pack = {"name": NAME, "changes": new_outlets(i, 25)}
        call("PUT", f"/house-types/big/options/{option}", pack, is_timed=i == 199)

    call("PUT", "/house-types/big/options/one-more", {"name": NAME, "changes": []}, status=422)
    revision = call("PUT", "/house-types/big", design(3997, 500) | {"name": "Big"})["revision"]
    stale = call("PUT", f"/house-types/big?revision={revision - 1}", design(3997, 500), status=409)
    assert stale["code"] == "stale_revision"
    call("GET", "/house-types/big")
    call("POST", "/lots", {"lot": "big", "house_type": "big", "is_mirrored": False}, status=201)
    call("GET", "/lots/big/preview?" + "&".join(f"option={option}" for option in options))
    call("PUT", "/lots/big/options", {"version": 1, "options": options})
    assert call("POST", "/lots/big/cables", {"version": 2, "rooms": [ROOM]})["installed"] == 9498

    turned = {"version": 2, "house_type": "big", "revision": revision, "is_mirrored": True}
    call("PUT", "/lots/big/design", turned)
    points = [item["point"] for item in call("GET", "/lots/big/schedule")["rework"]]
    assert len(points) == 9498
    call("POST", "/lots/big/finished-rework", {"version": 3, "points": points})
    assert call("GET", "/lots/big/schedule")["rework"] == []
    call("GET", "/lots/big/finished-rework")
    call("DELETE", f"/house-types/big/options/{options[0]}")


def most_lights():
    """The database looks for each light's link, and for both ends of each link."""
    call("PUT", "/house-types/bright", design(0, 2498))
    changes = []
    for i in range(2500):
        changes.append({"action": "add_point", "code": code("lamp", i), "point": point("light")})
        changes.append({"action": "connect", "switch": code("switch"), "light": code("lamp", i)})

    call("PUT", "/house-types/bright/options/lamps", {"name": NAME, "changes": changes})
    call("POST", "/lots", {"lot": "lit", "house_type": "bright", "is_mirrored": False}, status=201)
    call("PUT", "/lots/lit/options", {"version": 1, "options": ["lamps"]})
    switch = call("GET", "/lots/lit/schedule")["rooms"][0]["points"][-1]
    assert len(switch["linked"]) == 4998


def most_found_on_record():
    """Every point moves to a second room and is signed off, and then that room is wired."""
    annex, drawn = code("annex"), design(4996, 0)
    drawn["standard"]["rooms"][annex] = {"name": NAME, "floor": 0}
    points = drawn["standard"]["points"]
    call("PUT", "/house-types/moved", drawn)
    call("POST", "/lots", {"lot": "moved", "house_type": "moved", "is_mirrored": False}, status=201)
    call("POST", "/lots/moved/cables", {"version": 1, "rooms": [ROOM]})
    for moved in points.values():
        moved["at"]["room"] = annex

    call("PUT", "/house-types/moved", drawn)
    for version, is_mirrored in enumerate([False, True, False], start=1):
        new = {"version": version, "house_type": "moved", "revision": 2, "is_mirrored": is_mirrored}
        call("PUT", "/lots/moved/design", new)

    call("POST", "/lots/moved/finished-rework", {"version": 2, "points": list(points)})
    assert call("POST", "/lots/moved/cables", {"version": 4, "rooms": [annex]})["installed"] == 0
    late = {"version": 3, "points": list(points)}
    assert call("POST", "/lots/moved/finished-rework", late, status=409)["code"] == "old_sheet"
    assert call("GET", "/lots/moved/schedule")["rework"] == []


def most_clashes():
    call("PUT", "/house-types/small", design(0, 1))
    for option in "ab":
        pack = {"name": NAME, "changes": new_outlets("same", 2500)}
        call("PUT", f"/house-types/small/options/{option}", pack)

    call("POST", "/lots", {"lot": "small", "house_type": "small", "is_mirrored": False}, status=201)
    refused = call("PUT", "/lots/small/options", {"version": 1, "options": ["a", "b"]}, status=409)
    assert len(refused["clashes"]) == 2500


def most_swaps():
    """Each point has its own fitting, which 200 options swap, until the points leave that room."""
    annex, drawn = code("annex"), design(4996, 0)
    drawn["standard"]["rooms"][annex] = {"name": NAME, "floor": 0}
    points = drawn["standard"]["points"]
    for label, fitted in points.items():
        fitted["fitting"] = label.rjust(100, "f")

    swaps = [
        {"action": "swap_fitting", "from": fitted["fitting"], "to": NAME, "room": room}
        for room in [ROOM, annex]
        for fitted in points.values()
    ]

    # Each edit saves the whole design, so it's kept small until the last option.
    path, options = "/house-types/swapped", [code("option", i) for i in range(200)]
    first_points = dict(list(points.items())[:199])
    call("PUT", path, drawn | {"standard": drawn["standard"] | {"points": first_points}})
    for option, swap in zip(options[:199], swaps):
        call("PUT", f"{path}/options/{option}", {"name": NAME, "changes": [swap]}, is_timed=False)

    def put_last(changes, status):
        pack = {"name": NAME, "changes": changes}
        return call("PUT", f"{path}/options/{options[199]}", pack, status)

    call("PUT", path, drawn)
    slips = [swap | {"from": f"{i:100}", "room": code("no", i)} for i, swap in enumerate(swaps)]
    assert len(put_last(slips[199:5000], 422)["clashes"]) == 2 * 4801
    assert put_last(swaps[199:5001], 422)["code"] == "too_many"
    put_last(swaps[199:5000], 200)
    assert call("PUT", path, design(4997, 0), status=422)["code"] == "bad_option"

    new = {"house_type": "swapped", "is_mirrored": True}
    call("POST", "/lots", new | {"lot": "swapped"}, status=201)
    call("POST", "/lots/swapped/cables", {"version": 1, "rooms": [ROOM]})
    trial = call("GET", "/lots/swapped/preview?" + "&".join(f"option={each}" for each in options))
    call("PUT", "/lots/swapped/options", {"version": 1, "options": options})
    sheet = call("GET", "/lots/swapped/schedule")
    assert sheet["rooms"] == trial["rooms"] and len(sheet["rework"]) == len(points)
    assert {entry["finish"] for entry in sheet["rooms"][1]["points"]} == set(options)

    drawn["standard"]["points"] = {
        label: fitted | {"at": fitted["at"] | {"room": annex}} for label, fitted in points.items()
    }
    new |= {"version": 2, "revision": call("PUT", path, drawn)["revision"]}

    # Only the last option has swaps for the annex.
    assert len(call("PUT", "/lots/swapped/design", new, status=409)["clashes"]) == 199
    call("DELETE", f"{path}/options/{options[0]}")


def many_accounts():
    for _ in range(250):
        call("POST", "/accounts", {"name": NAME, "role": "sales"}, status=201, is_timed=False)

    pages = [call("GET", "/accounts")]
    while "next" in pages[-1]:
        pages.append(call("GET", "/accounts?after=" + pages[-1]["next"]))
    assert [account["id"] for page in pages for account in page["items"]] == list(range(1, 252))


def most_parameters():
    """The one that's misspelled comes after as many good ones as a request has room for."""
    refused = call("GET", "/lots/0/preview?" + "option=a&" * 3500 + "optoin=a", status=400)
    assert refused["error"].startswith("optoin")


def sixty_houses():
    for i in range(4):
        call("PUT", f"/house-types/type-{i}", design(80, 30), is_timed=False)
        pack = {"name": NAME, "changes": [{"action": "remove_point", "code": code("outlet")}]}
        call("PUT", f"/house-types/type-{i}/options/fewer", pack, is_timed=False)

    def build(lot):
        new = {"lot": str(lot), "house_type": f"type-{lot % 4}", "is_mirrored": lot % 3 == 0}
        call("POST", "/lots", new, status=201, is_timed=False)
        call("POST", f"/lots/{lot}/cables", {"version": 1, "rooms": [ROOM]}, is_timed=False)
        call("PUT", f"/lots/{lot}/options", {"version": 1, "options": ["fewer"]}, is_timed=False)
        rework = call("GET", f"/lots/{lot}/schedule", is_timed=False)["rework"]
        assert [(item["action"], item["point"]) for item in rework] == [("remove", code("outlet"))]

    with ThreadPoolExecutor(8) as pool:
        list(pool.map(build, range(60)))
    assert len(call("GET", "/lots")["items"]) == 60


def run(*scenes):
    server = subprocess.Popen([os.environ["PROGRAM"]], env=os.environ | {"ADMIN_TOKEN": TOKEN})
    try:
        wait_until_ready()
        for scene in scenes:
            scene()
    finally:
        server.terminate()
        server.wait()


if __name__ == "__main__":
    run(
        sixty_houses,
        many_accounts,
        most_parameters,
        most_clashes,
        most_swaps,
        most_lights,
        most_found_on_record,
        largest_house,
    )
