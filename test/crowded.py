#!/usr/bin/env python3
"""Has growers leave more orders than the server has memory for, and sees that the days go on.

slow/full_season.py does the same with every plot and every day.
"""
import json, time
from harness import prepared_season

GROWERS, BUSY_DAYS = 400, range(15, 36)
SHEET = json.dumps({"orders": [{"do": "remove", "at": "m15s4"}] * 320})


def prepare(server, season, tokens):
    server.sow(season, tokens, standing=None)
    for day in BUSY_DAYS:
        server.leave_sheets(season, day, SHEET, tokens)


with prepared_season(GROWERS, prepare) as (server, season, tokens):
    call = server.call
    deadline, previews = time.monotonic() + 60, []
    while (today := call("GET", season)["today"]) <= BUSY_DAYS[-1]:
        assert time.monotonic() < deadline, f"the season is stuck on day {today}"
        previews += call("GET", f"{season}/plant/preview?days=7", token=tokens[-1])["pages"]
        time.sleep(1)
    pages = call("GET", f"{season}/plant/diary", token=tokens[-1])["pages"]
    busy = [page["day"] for page in pages if len(page["events"]) >= 320]
    assert busy == list(BUSY_DAYS), busy
    last_day = pages[-1]["day"]
    assert previews and all(page in pages for page in previews if page["day"] <= last_day)
