#!/usr/bin/env python3
"""Has crowds read a season on a server with little memory, and sees that the days go on.

slow/many_readers.py does the same with the largest season.
"""
import contextlib, os
from harness import Server, full_sheet

GROWERS, LAST_DAY = 400, 60

# The other routes that read the data, but for the results, which are refused until the show.
OTHERS = ["", "/weather", "/plant", "/plant/sketch", "/plant/standing", "/plant/orders", "/plant/preview?days=3"]

with Server(os.environ["PROGRAM"], "data", memory="64M") as server:
    tokens = [server.join(number) for number in range(GROWERS)]
    season = server.open_season()
    server.sow(season, tokens)

    # The first grower's diary is soon a megabyte long, and from then on the days are heavy too.
    first = server.today(season) + 2
    for day in range(first, LAST_DAY):
        sheet = full_sheet(day, cuts=False)
        for token in tokens if day >= first + 25 else tokens[:1]:
            server.send("PUT", f"{season}/plant/orders/{day}", sheet, token)
    server.wait_for_day(season, first + 25)

    def see_days_go_on():
        server.wait_for_day(season, server.today_in_crowd(season) + 3, patience=10, ask=Server.today_in_crowd)

    for route, token in [("/tapes", None), ("/plant/diary", tokens[0])]:
        with server.readers(season + route, token, connections=100):
            see_days_go_on()

    with contextlib.ExitStack() as crowds:
        for path in ["/seasons"] + [season + route for route in OTHERS]:
            crowds.enter_context(server.readers(path, tokens[0], connections=15))
        see_days_go_on()

    with server.slow_readers(f"{season}/plant/diary", tokens[0], connections=100):
        see_days_go_on()
