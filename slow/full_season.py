#!/usr/bin/env python3
"""Plays the largest season on the built server, in about six minutes: full_season.py PROGRAM

A thousand growers fill every plot, and leave all five standing orders and a full sheet of orders for
every day. Most of them cut every stem, which makes the longest diary pages. Then they take turns to
ask for previews, without a pause. The server has 256 MB to do it in. This prints the time and the
memory used.
"""
import datetime, functools, http.client, json, os, socket, subprocess, sys, tempfile, time

PLOTS, MOST_ORDERS, PASSWORD = 1000, 320, "a long password"
SPOTS = [f"m{main}" + (f"s{side}" if side else "") for main in range(1, 16) for side in range(5)]
STANDING = {
    "keep": ["m9"], "pinch": True, "bury": True, "soil_percent": 75,
    "ease": {"strain": 50, "litres": 0, "percent": 80},
}

with socket.socket() as probe:
    probe.bind(("127.0.0.1", 0))
    PORT = probe.getsockname()[1]


@functools.cache
def connection_from(source):
    return http.client.HTTPConnection("127.0.0.1", PORT, 60, (source, 0))


def call(method, path, body=None, token=None, status=200, source="127.0.0.1"):
    connection = connection_from(source)
    headers = {"content-type": "application/json"}
    if token:
        headers["authorization"] = f"Bearer {token}"
    connection.request(method, path, json.dumps(body) if isinstance(body, dict) else body, headers)
    reply = connection.getresponse()
    text = reply.read()
    assert reply.status == status, (method, path, reply.status, text[:200])
    return json.loads(text)


def timed(label, work):
    began = time.monotonic()
    result = work()
    print(f"{label}: {time.monotonic() - began:.2f} s", flush=True)
    return result


def start(data):
    settings = {"PORT": str(PORT), "DATA": data, "STEWARD_NAME": "steward", "STEWARD_PASSWORD": PASSWORD}
    settings["STET_MEMORY"] = "256M"
    connection_from.cache_clear()
    server = subprocess.Popen(
        [sys.argv[1]], env=os.environ | settings, stdout=subprocess.PIPE, stderr=subprocess.DEVNULL
    )
    assert server.stdout.readline(), "the server didn't start"
    return server


def join(number):
    # One address may sign up 600 people an hour.
    login = {"name": f"grower{number}", "password": PASSWORD}
    return call("POST", "/join", login, source=f"127.0.0.{1 + number // 400}")["token"]


@functools.cache
def sheet(day, cuts):
    if day == 70:
        orders = [{"do": "cut" if cuts else "pinch", "at": spot} for spot in SPOTS]
    elif day in (25, 35, 45):
        # Left with all its fruit, a vine can take until day 80 or later to fill its plot.
        orders = [{"do": "remove", "at": spot} for spot in SPOTS if spot != "m9"]
    else:
        orders = [{"do": "remove", "at": "m15s4"}]
    return json.dumps({"orders": [orders[at % len(orders)] for at in range(MOST_ORDERS)]})


def play():
    tokens = timed("sign-ups", lambda: [join(number) for number in range(PLOTS + 1)])
    steward = call("POST", "/login", {"name": "steward", "password": PASSWORD})["token"]
    starts_at = datetime.datetime.now(datetime.timezone.utc) + datetime.timedelta(seconds=180)
    new = {"name": "Winter", "day_seconds": 1, "starts_at": starts_at.isoformat()}
    opened = call("POST", "/seasons", new, steward, 201)
    season = f"/seasons/{opened['id']}"

    for token in tokens[:PLOTS]:
        call("POST", f"{season}/plant", {"name": "Goliath"}, token, 201)
        call("PUT", f"{season}/plant/standing", STANDING, token)
    refusal = call("POST", f"{season}/plant", {"name": "Late"}, tokens[PLOTS], 409)
    assert refusal["error"] == "season_full"
    for day in range(1, 121):
        for number, token in enumerate(tokens[:PLOTS]):
            call("PUT", f"{season}/plant/orders/{day}", sheet(day, number % 10 > 0), token)

    deadline, previews, waits = time.monotonic() + 300, {}, []
    while "today" in (now := call("GET", season)):
        assert time.monotonic() < deadline, f"the season is stuck on day {now['today']}"
        if now["today"] > 118:
            time.sleep(1)
            continue
        token, began = tokens[len(waits) % PLOTS], time.monotonic()
        pages = call("GET", f"{season}/plant/preview?days=7", token=token)["pages"]
        waits.append(time.monotonic() - began)
        previews[pages[0]["day"]] = token, pages
    print(f"{len(waits)} previews, the slowest in {max(waits):.2f} s")
    print("show planned for", opened["show_at"], "and held at", now["show_at"])
    planned, held = (datetime.datetime.fromisoformat(it["show_at"]) for it in (opened, now))
    assert held - planned < datetime.timedelta(seconds=2), "the season didn't keep to time"

    for day, (token, pages) in previews.items():
        assert call("GET", f"{season}/plant/diary?from={day}", token=token)["pages"][:3] == pages
    timed("tapes", lambda: call("GET", f"{season}/tapes"))
    diary = timed("longest diary", lambda: call("GET", f"{season}/plant/diary", token=tokens[1]))
    assert len(diary["pages"]) == 120 and len(diary["pages"][-1]["pieces"]) == 76
    assert any(event["kind"] == "standing_order" for page in diary["pages"] for event in page["events"])
    results = timed("results", lambda: call("GET", f"{season}/results"))
    weights = [placing["grams"] for placing in results["placings"]]
    assert len(weights) == PLOTS and weights == sorted(weights, reverse=True)
    for placing in results["placings"]:
        assert placing["place"] == 1 + weights.index(placing["grams"])
    return season, results


with tempfile.TemporaryDirectory() as data:
    server = start(data)
    try:
        season, results = play()
        with open(f"/proc/{server.pid}/status") as status:
            print(*(line.strip() for line in status if line.startswith("VmHWM")))
        server.kill()
        server.wait()
        server = timed("restart", lambda: start(data))
        assert call("GET", f"{season}/results") == results
    finally:
        server.kill()
        server.wait()
