#!/usr/bin/env python3
"""Moves a room of 600 children and sends them home. One has had a visit in every minute."""
import tempfile
import time

from support import server
from support.times import clock

DATE = "2024-03-04"
CHILDREN = 600
BUSY_MINUTES = 23 * 60 + 56

with tempfile.TemporaryDirectory() as folder, server.director(folder) as ann:

    def roster(room):
        return ann.call("room_day/get", room_id=room, date=DATE)["roster"]

    def everyone_left(room, children, **departure):
        checked = [{"child_id": child["child_id"], "hours": child["hours"]} for child in children]
        began = time.monotonic()
        ann.call(
            "attendance/everyone_left", room_id=room, date=DATE, checked=checked, departure=departure
        )
        print(f"everyone_left: {(time.monotonic() - began) * 1000:.0f} ms")

    acorns, oaks = (ann.call("rooms/add", name=name) for name in ["Acorns", "Oaks"])
    for number in range(CHILDREN):
        child = ann.call("children/enroll", name=f"Child {number:03}", room_id=acorns)
        minutes = BUSY_MINUTES if number == 0 else 0
        visits = [
            {"room_id": acorns, "arrived": clock(minute), "left": clock(minute + 1)}
            for minute in range(minutes)
        ] + [{"room_id": acorns, "arrived": clock(minutes)}]
        ann.call("attendance/correct", child_id=child, date=DATE, change={"was": [], "now": visits})

    # The child who is refused comes last, when all the others have been signed out.
    before = roster(acorns)
    try:
        everyone_left(acorns, before[::-1], time="17:00")
        raise AssertionError("a child left before arriving")
    except server.Refused as refusal:
        assert "Child 000 can't leave before arriving" in str(refusal), refusal
    assert roster(acorns) == before
    busiest = ann.call("attendance/hours_of", child_id=before[0]["child_id"], date=DATE)
    assert busiest == before[0]["hours"] and len(busiest) == BUSY_MINUTES + 1

    everyone_left(acorns, before, to_room_id=oaks, time="23:57")
    everyone_left(oaks, roster(oaks), time="23:59")
    after = roster(oaks)
    assert len(after) == CHILDREN
    for was, child in zip(before, after):
        assert child["hours"] == was["hours"][:-1] + [
            was["hours"][-1] | {"left": "23:57:00"},
            {"room_id": oaks, "arrived": "23:57:00", "left": "23:59:00"},
        ], child["name"]
