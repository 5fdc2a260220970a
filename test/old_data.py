#!/usr/bin/env python3
"""Opens a data folder that the last build without care saved.

Its one account is a director, and the parent of Mia and Leo. They came from 8:00 to 17:00, and
their room had lunch and a two-hour nap. Mia has an exception to lunch, and a message. Both reports
were ticked, and then Leo was given an exception to the nap.
"""
import pathlib
import subprocess
import tempfile

from support import server

DATE = "2027-01-04"
SAVED = pathlib.Path(__file__).parent / "support" / "before_care.tar.gz"

with tempfile.TemporaryDirectory() as folder:
    subprocess.run(["tar", "-xzf", SAVED, "-C", folder], check=True)
    with server.director(folder) as ann:
        ids = {child["details"]["name"]: child["id"] for child in ann.call("children/list")}
        mia = ann.call("child_report/get", child_id=ids["Mia"], date=DATE)
        assert (mia["status"], mia["new_lines"]) == ("read", []), mia
        assert mia["totals"] == {"diapers": 0, "bottles": 0, "ml": 0, "minutes_slept": 120}, mia
        texts = [line["entry"]["note"]["text"] for line in mia["report"]["lines"]]
        assert (texts, mia["report"]["message"]) == (["Skipped lunch", "Slept"], "Bring socks"), mia

        leo = ann.call("child_report/get", child_id=ids["Leo"], date=DATE)
        assert (leo["status"], leo["new_lines"]) == ("changed", [1]), leo

        bottle = {"detail": {"bottle": 90}, "time": "11:30"}
        ann.call("child_care/add", child_id=ids["Mia"], date=DATE, doses=[], new=bottle)

    with server.director(folder) as ann:
        mia = ann.call("child_report/get", child_id=ids["Mia"], date=DATE)
        assert (mia["status"], mia["new_lines"]) == ("changed", [1]), mia
