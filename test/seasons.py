"""Seasons that put the built server under load."""
import contextlib, json, os

from client import Client, TooLate
from process import Server

PLOTS, MOST_ORDERS = 1000, 320
SPOTS = [f"m{main}" + (f"s{side}" if side else "") for main in range(1, 16) for side in range(5)]


def full_sheet(job, spots):
    """As many orders as a day may have, which do this job at each of the spots in turn."""
    return json.dumps({"orders": [{"do": job, "at": spots[at % len(spots)]} for at in range(MOST_ORDERS)]})


# No fruit grows there, so this fills a diary's page and leaves the plant as it was.
IDLE_SHEET = full_sheet("remove", ["m15s4"])


@contextlib.contextmanager
def prepared_season(growers, prepare):
    """Gives a server with 64 MB, a client, a season that has begun, and its growers' tokens, once
    `prepare(client, season, tokens)` has left their orders.

    The days don't wait for that. So on a machine that's too slow, it starts over with more notice."""
    for notice in (0, 30, 150):
        with Server(os.environ["PROGRAM"], f"data{notice}", memory="64M") as server:
            client = Client(server)
            tokens = [client.join(number) for number in range(growers)]
            season = client.open_season(starts_in=notice)
            try:
                prepare(client, season, tokens)
            except TooLate:
                continue
            client.wait_for_day(season, 2, patience=notice + 30)
            yield server, client, season, tokens
            return
    raise TooLate("even with the most notice")


def largest_seasons_sheet(day, cuts):
    if day == 70:
        return full_sheet("cut" if cuts else "pinch", SPOTS)
    if day in (25, 35, 45):
        # Left with all its fruit, a vine can take until day 80 or later to fill its plot.
        return full_sheet("remove", [spot for spot in SPOTS if spot != "m9"])
    return IDLE_SHEET


def open_largest_season(client, tokens):
    """Each grower leaves all five standing orders, and a full sheet for every day. Nine in ten cut
    every stem on day 70, which makes the longest diary pages. Returns the season's path, and its calendar
    as it was opened."""
    season = client.open_season(starts_in=180)
    opened = client.call("GET", season)
    client.sow(season, tokens)
    cutters = [token for number, token in enumerate(tokens) if number % 10 > 0]
    for day in range(1, 121):
        client.leave_sheets(season, day, largest_seasons_sheet(day, cuts=False), tokens[::10])
        client.leave_sheets(season, day, largest_seasons_sheet(day, cuts=True), cutters)
    return season, opened
