#!/usr/bin/env python3
"""Sells a lot on the largest design as many newer options as a revision may have."""
from largest import NAME, ROOM, call, code, design, new_outlets, run


def most_newer_options():
    path, options = "/house-types/big", [code("option", i) for i in range(200)]
    call("PUT", path, design(3997, 500))
    call("PUT", f"{path}/options/older", {"name": NAME, "changes": new_outlets("older", 5000)})
    call("POST", "/lots", {"lot": "big", "house_type": "big", "is_mirrored": False}, status=201)
    call("POST", "/lots/big/cables", {"version": 1, "rooms": [ROOM]})

    # Each edit saves the whole design, so it's kept small until the last option.
    call("DELETE", f"{path}/options/older")
    call("PUT", path, design(0, 0))
    for i, option in enumerate(options):
        pack = {"name": NAME, "changes": new_outlets(i, 4801 if i == 199 else 1)}
        call("PUT", f"{path}/options/{option}", pack, is_timed=i == 199)
    call("PUT", path, design(3997, 500))

    chosen = ["older"] + options
    trial = call("GET", "/lots/big/preview?" + "&".join(f"option={option}" for option in chosen))
    call("PUT", "/lots/big/options", {"version": 1, "options": chosen})
    sheet = call("GET", "/lots/big/schedule")
    assert sheet["rooms"] == trial["rooms"] and sheet["rework"] == trial["rework"]
    points = [item["point"] for item in sheet["rework"]]
    assert len(points) == 10000
    call("POST", "/lots/big/finished-rework", {"version": 2, "points": points})

    turned = {"version": 2, "house_type": "big", "revision": 2, "is_mirrored": True}
    call("PUT", "/lots/big/design", turned)
    was = {item["point"]: item["was"] for item in call("GET", "/lots/big/schedule")["rework"]}
    assert len(was) == 14498
    call("POST", "/lots/big/finished-rework", {"version": 3, "points": list(was), "was": was})
    assert call("GET", "/lots/big/schedule")["rework"] == []
    assert len(call("GET", "/lots/big/versions")["items"][2]["options"]) == 201


run(most_newer_options)
