#!/usr/bin/env python3
"""Gives one child a nap in every minute of a day, and other care with the longest words."""
import tempfile
import time

from support import server
from support.times import clock

DATE = "2024-03-04"
LAST_MINUTE = 24 * 60 - 1
OF_EACH_KIND = 50
WORDS = "🍼" * 1000

with tempfile.TemporaryDirectory() as folder, server.director(folder) as ann:

    def timed(export, **arguments):
        began = time.monotonic()
        result = ann.call(export, **arguments)
        print(f"{export}: {(time.monotonic() - began) * 1000:.0f} ms")
        return result

    room = ann.call("rooms/add", name="Acorns")
    mia = ann.call("children/enroll", name="Mia", room_id=room)
    ann.call("parents/link", child_id=mia, parent_id=ann.call("people/list")[0]["id"])
    day = {"child_id": mia, "date": DATE}
    visits = [{"room_id": room, "arrived": "00:00", "left": "23:59"}]
    ann.call("attendance/correct", **day, change={"was": [], "now": visits})
    room_nap = {"kind": "nap", "time": "23:00", "until": "23:59", "text": WORDS}
    ann.call("entries/add", room_id=room, date=DATE, entry=room_nap)

    doses = []
    for minute in range(OF_EACH_KIND):
        for detail in [{"diaper": "wet"}, {"bottle": 500}, "injury", "medicine"]:
            new = {"detail": detail, "time": clock(minute), "words": WORDS}
            care_id = ann.call("child_care/add", **day, doses=doses, new=new)
            if detail == "medicine":
                doses.append({"id": care_id, **day, "typed": new})

    for minute in range(LAST_MINUTE):
        nap = {"detail": {"nap": {"until": clock(minute + 1)}}, "time": clock(minute)}
        ann.call("child_care/add", **day, doses=[], new=nap)

    page = timed("child_report/get", **day)
    assert page["totals"] == {"diapers": 50, "bottles": 50, "ml": 25_000, "minutes_slept": 1439}
    assert len(page["report"]["lines"]) == len(timed("child_care/list", **day)) == 1639
    timed("ticks/mark_read", **day, seen=page["report"])
    assert timed("daily_reports/get", date=DATE)["reports"][0]["unread_serious_kinds"] == []

    first = doses[0]["typed"]
    change = {"was": first, "now": first | {"time": "23:59"}}
    timed("child_care/update", **day, id=doses[0]["id"], change=change)
    timed("child_care/delete", seen=doses[1])
    assert timed("child_report/get", **day)["new_lines"] == [1637]
    assert len(timed("room_day/get", room_id=room, date=DATE)["care"][mia]["latest"]) == 3

    try:
        ann.call("attendance/correct", **day, change={"was": visits, "now": []})
        raise AssertionError("the hours were removed")
    except server.Refused as refusal:
        assert "medicine at 23:59" in str(refusal), refusal
