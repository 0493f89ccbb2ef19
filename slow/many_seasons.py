#!/usr/bin/env python3
"""Plays 20 seasons of 1,000 growers, four at a time, in about 13 minutes: many_seasons.py PROGRAM

The server has 256 MB, and isn't restarted until they've all reached their shows.
"""
import os, sys, tempfile

sys.path.append(os.path.join(os.path.dirname(__file__), "../test"))
from client import Client
from process import Server
from seasons import PLOTS

with tempfile.TemporaryDirectory() as data:
    with Server(sys.argv[1], data) as server:
        client = Client(server)
        tokens = [client.join(number) for number in range(PLOTS)]
        for played in range(0, 20, 4):
            seasons = [client.open_season(starts_in=15) for _ in range(4)]
            for season in seasons:
                client.sow(season, tokens)
            for season in seasons:
                client.wait_for_day(season, 121)
                if played == 0 and season == seasons[0]:
                    first, after_show = season, client.read_all(season, tokens[7])
            print(f"{played + 4} seasons, {server.peak_memory()}", flush=True)
        assert client.read_all(first, tokens[7]) == after_show
    with Server(sys.argv[1], data) as server:
        assert Client(server).read_all(first, tokens[7]) == after_show
