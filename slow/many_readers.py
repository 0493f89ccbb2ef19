#!/usr/bin/env python3
"""Has crowds read the largest season, in about seven minutes: many_readers.py PROGRAM

Each crowd starts from a copy of the data on day 72, and reads for 20 seconds. The server has 256 MB.
"""
import os, shutil, sys, tempfile, time

sys.path.append(os.path.join(os.path.dirname(__file__), "../test"))
from client import Client
from crowds import readers, slow_readers
from process import Server
from seasons import PLOTS, open_largest_season

with tempfile.TemporaryDirectory() as folder:
    day_72, data = f"{folder}/day_72", f"{folder}/data"
    with Server(sys.argv[1], day_72) as server:
        client = Client(server)
        tokens = [client.join(number) for number in range(PLOTS)]
        season, _ = open_largest_season(client, tokens)
        client.wait_for_day(season, 72, patience=200)

    for crowd, route, token, connections in [
        (readers, "tapes", None, 60),
        (readers, "plant/diary", tokens[1], 30),
        (readers, "plant/preview?days=3", tokens[1], 60),
        (readers, "plant/orders", tokens[1], 60),
        (readers, "plant/diary", tokens[1], 400),
        (slow_readers, "plant/diary", tokens[1], 60),
    ]:
        shutil.copytree(day_72, data)
        with Server(sys.argv[1], data) as server:
            client = Client(server)
            # The copy is behind time, so its days are due twice as often as they would have been.
            first = client.today(season)
            with crowd(server, f"{season}/{route}", token, connections):
                time.sleep(20)
            days = client.today(season) - first
            print(f"{connections} {crowd.__name__} of {route}: {days} days, {server.peak_memory()}", flush=True)
            assert days >= 15
        shutil.rmtree(data)
