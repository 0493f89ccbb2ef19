#!/usr/bin/env python3
"""Really pauses the server, and then really stops its writes. Each has to leave time to act."""
import os, resource, signal, time
from client import Client
from process import Server

SHEET = {"orders": [{"do": "water", "litres": 60}]}


def see_time_to_act(day, over_at):
    time.sleep(1)
    assert client.today(season) == day, f"day {day} ended too soon"
    client.call("PUT", f"{season}/plant/orders/{day}", SHEET, ann)
    client.wait_for_day(season, day + 1)
    assert time.monotonic() - over_at >= 2
    pages = client.call("GET", f"{season}/plant/diary", token=ann)["pages"][:day]
    assert [page["day"] for page in pages] == list(range(1, day + 1))
    assert [event["kind"] for event in pages[-1]["events"]].count("order_done") == 1


with Server(os.environ["PROGRAM"], "data") as server:
    client = Client(server)
    ann = client.join(0)
    season = client.open_season(day_seconds=4)
    client.sow(season, [ann])

    client.wait_for_day(season, 2)
    server.process.send_signal(signal.SIGSTOP)
    time.sleep(8)
    over_at = time.monotonic()
    server.process.send_signal(signal.SIGCONT)
    see_time_to_act(2, over_at)

    client.wait_for_day(season, 4)
    server.limit_files(1)
    client.call("PUT", f"{season}/plant/orders/4", SHEET, ann, 507)
    time.sleep(10)
    over_at = time.monotonic()
    server.limit_files(resource.RLIM_INFINITY)
    see_time_to_act(4, over_at)
