#!/usr/bin/env python3
"""Has crowds read a season on a server with little memory, and sees that the days go on.

slow/many_readers.py does the same with the largest season.
"""
import contextlib
from client import TooLate
from crowds import PatientClient, readers, slow_readers
from seasons import IDLE_SHEET, prepared_season

# The first grower's diary is a megabyte long by HEAVY_DAY, and from then on everyone has full sheets.
GROWERS, FIRST_DAY, HEAVY_DAY, LAST_DAY = 400, 3, 28, 60

# The other routes that read the data, but for the results, which are refused until the show.
OTHERS = ["", "/weather", "/plant", "/plant/sketch", "/plant/standing", "/plant/orders", "/plant/preview?days=3"]


def prepare(client, season, tokens):
    client.sow(season, tokens[:1])
    for day in range(FIRST_DAY, HEAVY_DAY):
        client.leave_sheets(season, day, IDLE_SHEET, tokens[:1])
    client.sow(season, tokens[1:])
    for day in range(HEAVY_DAY, LAST_DAY):
        client.leave_sheets(season, day, IDLE_SHEET, tokens)
    if client.today(season) > HEAVY_DAY:
        raise TooLate("the crowds would miss some of the heavy days")


with prepared_season(GROWERS, prepare) as (server, client, season, tokens):
    client.wait_for_day(season, HEAVY_DAY)
    watcher = PatientClient(server)

    def see_days_go_on():
        watcher.wait_for_day(season, watcher.today(season) + 3, patience=10)

    for route, token in [("/tapes", None), ("/plant/diary", tokens[0])]:
        with readers(server, season + route, token, connections=100):
            see_days_go_on()

    with contextlib.ExitStack() as crowds:
        for path in ["/seasons"] + [season + route for route in OTHERS]:
            crowds.enter_context(readers(server, path, tokens[0], connections=15))
        see_days_go_on()

    with slow_readers(server, f"{season}/plant/diary", tokens[0], connections=100):
        see_days_go_on()
