#!/usr/bin/env python3
"""Has growers leave more orders than the server has memory for, and sees that the days go on.

slow/full_season.py does the same with every plot and every day.
"""
import time
from seasons import IDLE_SHEET, MOST_ORDERS, prepared_season

GROWERS, BUSY_DAYS = 400, range(15, 36)


def prepare(client, season, tokens):
    client.sow(season, tokens, standing=None)
    for day in BUSY_DAYS:
        client.leave_sheets(season, day, IDLE_SHEET, tokens)


with prepared_season(GROWERS, prepare) as (_, client, season, tokens):
    call = client.call
    deadline, previews = time.monotonic() + 60, []
    while (today := call("GET", season)["today"]) <= BUSY_DAYS[-1]:
        assert time.monotonic() < deadline, f"the season is stuck on day {today}"
        previews += call("GET", f"{season}/plant/preview?days=7", token=tokens[-1])["pages"]
        time.sleep(1)
    pages = call("GET", f"{season}/plant/diary", token=tokens[-1])["pages"]
    busy = [page["day"] for page in pages if len(page["events"]) >= MOST_ORDERS]
    assert busy == list(BUSY_DAYS), busy
    last_day = pages[-1]["day"]
    assert previews and all(page in pages for page in previews if page["day"] <= last_day)
