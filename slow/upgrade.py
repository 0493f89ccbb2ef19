#!/usr/bin/env python3
"""Opens an earlier build's data, in about four minutes: upgrade.py EARLIER_PROGRAM PROGRAM

The earlier build leaves one season finished and one running. Every reply about the finished one has to
stay the same, to the byte.
"""
import os, sys, tempfile, time

sys.path.append(os.path.join(os.path.dirname(__file__), "../test"))
from client import PASSWORD, Client
from process import Server


def all_told(client, season, tokens):
    return [client.read_all(season, token) for token in tokens]


def tables(client, season):
    tapes, results = (client.call("GET", f"{season}/{route}") for route in ("tapes", "results"))
    return [tapes["growers"], results["placings"], results["unplaced"]]


with tempfile.TemporaryDirectory() as data:
    with Server(sys.argv[1], data) as server:
        client = Client(server)
        tokens = [client.join(number) for number in range(250)]
        finished = client.open_season()
        client.sow(finished, tokens)
        client.wait_for_day(finished, 60)
        running = client.open_season()
        client.sow(running, tokens)
        client.wait_for_day(finished, 121)
        before = all_told(client, finished, tokens[::25])

    with Server(sys.argv[2], data) as server:
        client = Client(server)
        assert all_told(client, finished, tokens[::25]) == before
        client.wait_for_day(running, 121)
        assert all_told(client, finished, tokens[::25]) == before

        seasons = [finished, running]
        without_one = [
            [[row for row in rows if row["grower"] != "grower7"] for rows in tables(client, season)]
            for season in seasons
        ]
        assert all(len(tapes) == len(tokens) - 1 for tapes, _, _ in without_one)
        client.send("DELETE", "/me", {"password": PASSWORD}, tokens[7], 204)
        time.sleep(5)
        assert [tables(client, season) for season in seasons] == without_one
