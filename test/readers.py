#!/usr/bin/env python3
"""Has crowds read a season on a server with little memory, and sees that the days go on.

slow/many_readers.py does the same with the largest season.
"""
import contextlib
from harness import Server, TooLate, full_sheet, prepared_season

# The first grower's diary is a megabyte long by HEAVY_DAY, and from then on everyone has full sheets.
GROWERS, FIRST_DAY, HEAVY_DAY, LAST_DAY = 400, 3, 28, 60

# The other routes that read the data, but for the results, which are refused until the show.
OTHERS = ["", "/weather", "/plant", "/plant/sketch", "/plant/standing", "/plant/orders", "/plant/preview?days=3"]


def prepare(server, season, tokens):
    server.sow(season, tokens[:1])
    for day in range(FIRST_DAY, HEAVY_DAY):
        server.leave_sheets(season, day, full_sheet(day, cuts=False), tokens[:1])
    server.sow(season, tokens[1:])
    for day in range(HEAVY_DAY, LAST_DAY):
        server.leave_sheets(season, day, full_sheet(day, cuts=False), tokens)
    if server.today(season) > HEAVY_DAY:
        raise TooLate("the crowds would miss some of the heavy days")


with prepared_season(GROWERS, prepare) as (server, season, tokens):
    server.wait_for_day(season, HEAVY_DAY)

    def see_days_go_on():
        server.wait_for_day(season, server.today_in_crowd(season) + 3, patience=10, ask=Server.today_in_crowd)

    for route, token in [("/tapes", None), ("/plant/diary", tokens[0])]:
        with server.readers(season + route, token, connections=100):
            see_days_go_on()

    with contextlib.ExitStack() as crowds:
        for path in ["/seasons"] + [season + route for route in OTHERS]:
            crowds.enter_context(server.readers(path, tokens[0], connections=15))
        see_days_go_on()

    with server.slow_readers(f"{season}/plant/diary", tokens[0], connections=100):
        see_days_go_on()
