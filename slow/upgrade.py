#!/usr/bin/env python3
"""Opens an earlier build's data, in about four minutes: upgrade.py EARLIER_PROGRAM PROGRAM

The earlier build leaves one season finished and one running.
"""
import os, re, sys, tempfile, time

sys.path.append(os.path.join(os.path.dirname(__file__), "../test"))
from harness import PASSWORD, Server


def all_told(server, season, tokens):
    """The warnings' advice is left out, since it has been reworded."""
    told = [server.read_all(season, token) for token in tokens]
    return [re.sub(rb'could split\.[^"]*', b"", reply) for replies in told for reply in replies]


def tables(server, season):
    tapes, results = (server.call("GET", f"{season}/{route}") for route in ("tapes", "results"))
    return [tapes["growers"], results["placings"], results["unplaced"]]


with tempfile.TemporaryDirectory() as data:
    with Server(sys.argv[1], data) as server:
        tokens = [server.join(number) for number in range(250)]
        finished = server.open_season()
        server.sow(finished, tokens)
        server.wait_for_day(finished, 60)
        running = server.open_season()
        server.sow(running, tokens)
        server.wait_for_day(finished, 121)
        before = all_told(server, finished, tokens[::25])

    with Server(sys.argv[2], data) as server:
        assert all_told(server, finished, tokens[::25]) == before
        server.wait_for_day(running, 121)
        assert all_told(server, finished, tokens[::25]) == before

        seasons = [finished, running]
        without_one = [
            [[row for row in rows if row["grower"] != "grower7"] for rows in tables(server, season)]
            for season in seasons
        ]
        assert all(len(tapes) == len(tokens) - 1 for tapes, _, _ in without_one)
        server.send("DELETE", "/me", {"password": PASSWORD}, tokens[7], 204)
        time.sleep(5)
        assert [tables(server, season) for season in seasons] == without_one
