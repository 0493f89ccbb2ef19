#!/usr/bin/env python3
"""Plays the largest season on the built server, in about six minutes: full_season.py PROGRAM

A thousand growers fill every plot, and leave all five standing orders and a full sheet of orders for
every day. Most of them cut every stem, which makes the longest diary pages. Then they take turns to
ask for previews, without a pause. The server has 256 MB to do it in. This prints the time and the
memory used.
"""
import datetime, os, sys, tempfile, time

sys.path.append(os.path.join(os.path.dirname(__file__), "../test"))
from client import Client
from process import Server
from seasons import PLOTS, open_largest_season


def timed(label, work):
    began = time.monotonic()
    result = work()
    print(f"{label}: {time.monotonic() - began:.2f} s", flush=True)
    return result


def play(client):
    call = client.call
    tokens = timed("sign-ups", lambda: [client.join(number) for number in range(PLOTS + 1)])
    season, opened = open_largest_season(client, tokens[:PLOTS])
    refusal = call("POST", f"{season}/plant", {"name": "Late"}, tokens[PLOTS], 409)
    assert refusal["error"] == "season_full"

    deadline, previews, waits = time.monotonic() + 300, {}, []
    while "today" in (now := call("GET", season)):
        assert time.monotonic() < deadline, f"the season is stuck on day {now['today']}"
        if now["today"] > 118:
            time.sleep(1)
            continue
        token, began = tokens[len(waits) % PLOTS], time.monotonic()
        pages = call("GET", f"{season}/plant/preview?days=7", token=token)["pages"]
        waits.append(time.monotonic() - began)
        previews[pages[0]["day"]] = token, pages
    print(f"{len(waits)} previews, the slowest in {max(waits):.2f} s")
    print("show planned for", opened["show_at"], "and held at", now["show_at"])
    planned, held = (datetime.datetime.fromisoformat(it["show_at"]) for it in (opened, now))
    assert held - planned < datetime.timedelta(seconds=2), "the season didn't keep to time"

    for day, (token, pages) in previews.items():
        assert call("GET", f"{season}/plant/diary?from={day}", token=token)["pages"][:3] == pages
    timed("tapes", lambda: call("GET", f"{season}/tapes"))
    diary = timed("longest diary", lambda: call("GET", f"{season}/plant/diary", token=tokens[1]))
    assert len(diary["pages"]) == 120 and len(diary["pages"][-1]["pieces"]) == 76
    assert any(event["kind"] == "standing_order" for page in diary["pages"] for event in page["events"])
    results = timed("results", lambda: call("GET", f"{season}/results"))
    weights = [placing["grams"] for placing in results["placings"]]
    assert len(weights) == PLOTS and weights == sorted(weights, reverse=True)
    for placing in results["placings"]:
        assert placing["place"] == 1 + weights.index(placing["grams"])
    return season, results


with tempfile.TemporaryDirectory() as data:
    with Server(sys.argv[1], data) as server:
        season, results = play(Client(server))
        print(server.peak_memory())
    with timed("restart", lambda: Server(sys.argv[1], data)) as server:
        assert Client(server).call("GET", f"{season}/results") == results
