#!/usr/bin/env python3
"""Has crowds read the largest season, in about seven minutes: many_readers.py PROGRAM

Each crowd starts from a copy of the data on day 72, and reads for 20 seconds. The server has 256 MB.
"""
import os, shutil, sys, tempfile, time

sys.path.append(os.path.join(os.path.dirname(__file__), "../test"))
from harness import PLOTS, Server, open_largest_season

with tempfile.TemporaryDirectory() as folder:
    day_72, data = f"{folder}/day_72", f"{folder}/data"
    with Server(sys.argv[1], day_72) as server:
        tokens = [server.join(number) for number in range(PLOTS)]
        season, _ = open_largest_season(server, tokens)
        server.wait_for_day(season, 72, patience=200)

    for route, token, connections in [
        ("tapes", None, 60),
        ("plant/diary", tokens[1], 30),
        ("plant/preview?days=3", tokens[1], 60),
    ]:
        shutil.copytree(day_72, data)
        with Server(sys.argv[1], data) as server:
            # The copy is behind time, so its days are due twice as often as they would have been.
            with server.readers(f"{season}/{route}", token, connections):
                first = server.today(season)
                time.sleep(20)
                days = server.today(season) - first
            print(f"{route} on {connections} connections: {days} days, {server.peak_memory()}", flush=True)
            assert days >= 15
        shutil.rmtree(data)
