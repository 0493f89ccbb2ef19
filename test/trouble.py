#!/usr/bin/env python3
"""Really pauses the server, and then really stops its writes. Each has to leave time to act."""
import os, resource, signal, time
from harness import Server

SHEET = {"orders": [{"do": "water", "litres": 60}]}


def see_time_to_act(day, over_at):
    time.sleep(1)
    assert server.today(season) == day, f"day {day} ended too soon"
    server.call("PUT", f"{season}/plant/orders/{day}", SHEET, ann)
    server.wait_for_day(season, day + 1)
    assert time.monotonic() - over_at >= 2
    pages = server.call("GET", f"{season}/plant/diary", token=ann)["pages"][:day]
    assert [page["day"] for page in pages] == list(range(1, day + 1))
    assert [event["kind"] for event in pages[-1]["events"]].count("order_done") == 1


def limit_files(size):
    resource.prlimit(server.process.pid, resource.RLIMIT_FSIZE, (size, resource.RLIM_INFINITY))


with Server(os.environ["PROGRAM"], "data") as server:
    ann = server.join(0)
    season = server.open_season(day_seconds=4)
    server.sow(season, [ann])

    server.wait_for_day(season, 2)
    server.process.send_signal(signal.SIGSTOP)
    time.sleep(8)
    over_at = time.monotonic()
    server.process.send_signal(signal.SIGCONT)
    see_time_to_act(2, over_at)

    server.wait_for_day(season, 4)
    limit_files(1)
    server.call("PUT", f"{season}/plant/orders/4", SHEET, ann, 507)
    time.sleep(10)
    over_at = time.monotonic()
    limit_files(resource.RLIM_INFINITY)
    see_time_to_act(4, over_at)
