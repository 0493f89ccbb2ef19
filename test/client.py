"""Calls to the built server, for the scripts here and in slow/."""
import datetime, http.client, json, threading, time
from concurrent.futures import ThreadPoolExecutor

PASSWORD = "a long password"
STANDING = {
    "keep": ["m9"], "pinch": True, "bury": True, "soil_percent": 75,
    "ease": {"strain": 50, "litres": 0, "percent": 80},
}


class TooLate(Exception):
    """The season has run ahead of the script that was preparing it."""


class Client:
    """Acts for the steward and the growers. A reply with a status that wasn't expected is a failure."""

    def __init__(self, server):
        self.port, self.connections = server.port, {}

    def connect(self, source="127.0.0.1"):
        return http.client.HTTPConnection("127.0.0.1", self.port, 60, (source, 0))

    def own_connection(self, source="127.0.0.1"):
        key = threading.get_ident(), source
        if key not in self.connections:
            self.connections[key] = self.connect(source)
        return self.connections[key]

    def request(self, method, path, body=None, token=None, source="127.0.0.1"):
        """Returns the reply's status and body, whatever they are."""
        return exchange(self.own_connection(source), method, path, body, token)

    def send(self, method, path, body=None, token=None, status=200, source="127.0.0.1"):
        got, text = self.request(method, path, body, token, source)
        assert got == status, (method, path, got, text[:200])
        return text

    def call(self, *args, **options):
        return json.loads(self.send(*args, **options))

    def join(self, number):
        # One address may sign up 600 people an hour.
        login = {"name": f"grower{number}", "password": PASSWORD}
        return self.call("POST", "/join", login, source=f"127.0.0.{1 + number // 400}")["token"]

    def open_season(self, day_seconds=1, starts_in=None):
        """Returns the new season's path."""
        steward = self.call("POST", "/login", {"name": "steward", "password": PASSWORD})["token"]
        new = {"name": "Winter", "day_seconds": day_seconds}
        if starts_in:
            now = datetime.datetime.now(datetime.timezone.utc)
            new["starts_at"] = (now + datetime.timedelta(seconds=starts_in)).isoformat()
        return "/seasons/" + self.call("POST", "/seasons", new, steward, 201)["id"]

    def side_by_side(self, tokens, work):
        """Calls `work(token)` for 20 growers at a time. They share their saves, so a slow disk holds them
        up much less than if they took turns."""
        with ThreadPoolExecutor(20) as pool:
            list(pool.map(work, tokens))
        while self.connections:
            self.connections.popitem()[1].close()

    def sow(self, season, tokens, standing=STANDING):
        def sow_one(token):
            self.call("POST", f"{season}/plant", {"name": "Goliath"}, token, 201)
            if standing:
                self.call("PUT", f"{season}/plant/standing", standing, token)

        self.side_by_side(tokens, sow_one)

    def leave_sheets(self, season, day, sheet, tokens):
        def leave_one(token):
            path = f"{season}/plant/orders/{day}"
            status, text = self.request("PUT", path, sheet, token)
            if status == 409 and self.today(season) > day:
                raise TooLate(path)
            assert status == 200, (path, status, text[:200])

        self.side_by_side(tokens, leave_one)

    def read_all(self, season, token):
        """All that a grower can read about a season that has had its show."""
        routes = ["", "/weather", "/tapes", "/results", "/plant"]
        routes += [f"/plant/{part}" for part in ("sketch", "diary", "orders", "standing")]
        return [self.send("GET", season + route, token=token) for route in routes]

    def today(self, season):
        """This is 121 once the show has been held."""
        return self.call("GET", season).get("today", 121)

    def wait_for_day(self, season, day, patience=30):
        """Fails if the season stays on any earlier day for `patience` seconds."""
        seen, since = 0, 0
        while (today := self.today(season)) < day:
            if today > seen:
                seen, since = today, time.monotonic()
            assert time.monotonic() < since + patience, f"the season is stuck on day {today}"
            time.sleep(0.02)


def exchange(connection, method, path, body, token):
    headers = {"content-type": "application/json"}
    if token:
        headers["authorization"] = f"Bearer {token}"
    connection.request(method, path, json.dumps(body) if isinstance(body, dict) else body, headers)
    reply = connection.getresponse()
    return reply.status, reply.read()
