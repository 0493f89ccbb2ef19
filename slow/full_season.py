#!/usr/bin/env python3
"""Plays the largest season on the built server, in about three minutes: full_season.py PROGRAM

A thousand growers fill every plot. On one day they all leave a full sheet of orders, and most of
them cut every stem, which makes the longest diary pages. It prints the time and the memory used.
"""
import datetime, http.client, json, os, socket, subprocess, sys, tempfile, time
from concurrent.futures import ThreadPoolExecutor

PLOTS, MOST_ORDERS, PASSWORD = 1000, 320, "a long password"
SPOTS = [f"m{main}" + (f"s{side}" if side else "") for main in range(1, 16) for side in range(5)]

with socket.socket() as probe:
    probe.bind(("127.0.0.1", 0))
    PORT = probe.getsockname()[1]


def call(method, path, body=None, token=None, status=200, source="127.0.0.1"):
    connection = http.client.HTTPConnection("127.0.0.1", PORT, 60, (source, 0))
    headers = {"content-type": "application/json"}
    if token:
        headers["authorization"] = f"Bearer {token}"
    connection.request(method, path, None if body is None else json.dumps(body), headers)
    reply = connection.getresponse()
    text = reply.read()
    connection.close()
    assert reply.status == status, (method, path, reply.status, text[:200])
    return json.loads(text)


def timed(label, work):
    began = time.monotonic()
    result = work()
    print(f"{label}: {time.monotonic() - began:.2f} s", flush=True)
    return result


def start(data):
    settings = {"PORT": str(PORT), "DATA": data, "STEWARD_NAME": "steward", "STEWARD_PASSWORD": PASSWORD}
    server = subprocess.Popen(
        [sys.argv[1]], env=os.environ | settings, stdout=subprocess.PIPE, stderr=subprocess.DEVNULL
    )
    assert server.stdout.readline(), "the server didn't start"
    return server


def join(number):
    # One address may sign up 600 people an hour.
    login = {"name": f"grower{number}", "password": PASSWORD}
    return call("POST", "/join", login, source=f"127.0.0.{1 + number // 400}")["token"]


def play():
    with ThreadPoolExecutor(2) as pool:
        tokens = timed("sign-ups", lambda: list(pool.map(join, range(PLOTS + 1))))
    steward = call("POST", "/login", {"name": "steward", "password": PASSWORD})["token"]
    starts_at = datetime.datetime.now(datetime.timezone.utc) + datetime.timedelta(seconds=30)
    new = {"name": "Winter", "day_seconds": 1, "starts_at": starts_at.isoformat()}
    opened = call("POST", "/seasons", new, steward, 201)
    season = f"/seasons/{opened['id']}"

    for number, token in enumerate(tokens[:PLOTS]):
        call("POST", f"{season}/plant", {"name": "Goliath"}, token, 201)
        job = "cut" if number % 10 else "pinch"
        orders = [{"do": job, "at": SPOTS[at % len(SPOTS)]} for at in range(MOST_ORDERS)]
        call("PUT", f"{season}/plant/orders/70", {"orders": orders}, token)
        # Left with all its fruit, a vine can take until day 80 or later to fill its plot.
        thinning = [{"do": "remove", "at": spot} for spot in SPOTS if spot != "m9"]
        for day in (25, 35, 45):
            call("PUT", f"{season}/plant/orders/{day}", {"orders": thinning}, token)
    refusal = call("POST", f"{season}/plant", {"name": "Late"}, tokens[PLOTS], 409)
    assert refusal["error"] == "season_full"

    deadline = time.monotonic() + 300
    while "today" in (now := call("GET", season)):
        assert time.monotonic() < deadline, f"the season is stuck on day {now['today']}"
        time.sleep(1)
    print("show planned for", opened["show_at"], "and held at", now["show_at"])

    timed("tapes", lambda: call("GET", f"{season}/tapes"))
    diary = timed("longest diary", lambda: call("GET", f"{season}/plant/diary", token=tokens[1]))
    assert len(diary["pages"]) == 120 and len(diary["pages"][-1]["pieces"]) == 76
    results = timed("results", lambda: call("GET", f"{season}/results"))
    weights = [placing["grams"] for placing in results["placings"]]
    assert len(weights) == PLOTS and weights == sorted(weights, reverse=True)
    for placing in results["placings"]:
        assert placing["place"] == 1 + weights.index(placing["grams"])
    return season, results


with tempfile.TemporaryDirectory() as data:
    server = start(data)
    try:
        season, results = play()
        with open(f"/proc/{server.pid}/status") as status:
            print(*(line.strip() for line in status if line.startswith("VmHWM")))
        server.kill()
        server.wait()
        server = timed("restart", lambda: start(data))
        assert call("GET", f"{season}/results") == results
    finally:
        server.kill()
        server.wait()
