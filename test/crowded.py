#!/usr/bin/env python3
"""Has growers leave more orders than the server has memory for, and sees that the days go on.

slow/full_season.py does the same with every plot and every day.
"""
import http.client, json, os, subprocess, time

MEMORY, GROWERS, BUSY_DAYS = "64M", 400, range(15, 36)
LOGIN = {"name": "steward", "password": "a long password"}
SHEET = json.dumps({"orders": [{"do": "remove", "at": "m15s4"}] * 320})


def call(method, path, body=None, token=None, status=200):
    headers = {"content-type": "application/json"}
    if token:
        headers["authorization"] = f"Bearer {token}"
    connection.request(method, path, json.dumps(body) if isinstance(body, dict) else body, headers)
    reply = connection.getresponse()
    text = reply.read()
    assert reply.status == status, (method, path, reply.status, text[:200])
    return json.loads(text)


def play():
    tokens = [
        call("POST", "/join", LOGIN | {"name": f"grower{number}"})["token"]
        for number in range(GROWERS)
    ]
    steward = call("POST", "/login", LOGIN)["token"]
    opened = call("POST", "/seasons", {"name": "Winter", "day_seconds": 1}, steward, 201)
    season = f"/seasons/{opened['id']}"
    for token in tokens:
        call("POST", f"{season}/plant", {"name": "Goliath"}, token, 201)
    for day in BUSY_DAYS:
        for token in tokens:
            call("PUT", f"{season}/plant/orders/{day}", SHEET, token)

    deadline, previews = time.monotonic() + 60, []
    while (today := call("GET", season)["today"]) <= BUSY_DAYS[-1]:
        assert time.monotonic() < deadline, f"the season is stuck on day {today}"
        previews += call("GET", f"{season}/plant/preview?days=7", token=tokens[-1])["pages"]
        time.sleep(1)
    pages = call("GET", f"{season}/plant/diary", token=tokens[-1])["pages"]
    busy = [page["day"] for page in pages if len(page["events"]) >= 320]
    assert busy == list(BUSY_DAYS), busy
    last_day = pages[-1]["day"]
    assert previews and all(page in pages for page in previews if page["day"] <= last_day)


settings = {"STET_MEMORY": MEMORY, "STEWARD_NAME": LOGIN["name"], "STEWARD_PASSWORD": LOGIN["password"]}
server = subprocess.Popen(
    [os.environ["PROGRAM"]], env=os.environ | settings, stdout=subprocess.PIPE, stderr=subprocess.DEVNULL
)
try:
    assert server.stdout.readline(), "the server didn't start"
    connection = http.client.HTTPConnection("127.0.0.1", int(os.environ["PORT"]), 60)
    play()
finally:
    server.kill()
    server.wait()
