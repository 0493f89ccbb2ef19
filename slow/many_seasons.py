#!/usr/bin/env python3
"""Plays 20 seasons of 1,000 growers, four at a time, in about 13 minutes: many_seasons.py PROGRAM

The server has 256 MB, and isn't restarted until they've all reached their shows.
"""
import os, sys, tempfile

sys.path.append(os.path.join(os.path.dirname(__file__), "../test"))
from harness import PLOTS, Server

with tempfile.TemporaryDirectory() as data:
    with Server(sys.argv[1], data) as server:
        tokens = [server.join(number) for number in range(PLOTS)]
        for played in range(0, 20, 4):
            seasons = [server.open_season(starts_in=15) for _ in range(4)]
            for season in seasons:
                server.sow(season, tokens)
            for season in seasons:
                server.wait_for_day(season, 121)
                if played == 0 and season == seasons[0]:
                    first, after_show = season, server.read_all(season, tokens[7])
            print(f"{played + 4} seasons, {server.peak_memory()}", flush=True)
        assert server.read_all(first, tokens[7]) == after_show
    with Server(sys.argv[1], data) as server:
        assert server.read_all(first, tokens[7]) == after_show
