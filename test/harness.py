"""What the scripts here and in slow/ share: the built server, its callers and the largest season."""
import collections, contextlib, datetime, http.client, json, os, socket, subprocess, threading, time
from concurrent.futures import ThreadPoolExecutor

PLOTS, MOST_ORDERS, PASSWORD = 1000, 320, "a long password"
SPOTS = [f"m{main}" + (f"s{side}" if side else "") for main in range(1, 16) for side in range(5)]
STANDING = {
    "keep": ["m9"], "pinch": True, "bury": True, "soil_percent": 75,
    "ease": {"strain": 50, "litres": 0, "percent": 80},
}


def free_port():
    with socket.socket() as probe:
        probe.bind(("127.0.0.1", 0))
        return probe.getsockname()[1]


class TooLate(Exception):
    """The season has run ahead of the script that was preparing it."""


class Server:
    """Runs the program on this data until the end of a `with`, and then kills it."""

    def __init__(self, program, data, memory="256M"):
        self.port, self.connections = int(os.environ.get("PORT") or free_port()), {}
        settings = {
            "PORT": str(self.port), "DATA": data, "STET_MEMORY": memory,
            "STEWARD_NAME": "steward", "STEWARD_PASSWORD": PASSWORD,
        }
        self.process = subprocess.Popen(
            [program], env=os.environ | settings, stdout=subprocess.PIPE, stderr=subprocess.DEVNULL
        )
        assert self.process.stdout.readline(), "the server didn't start"

    def __enter__(self):
        return self

    def __exit__(self, *_):
        self.process.kill()
        self.process.wait()

    def connect(self, source="127.0.0.1"):
        return http.client.HTTPConnection("127.0.0.1", self.port, 60, (source, 0))

    def own_connection(self, source="127.0.0.1"):
        key = threading.get_ident(), source
        if key not in self.connections:
            self.connections[key] = self.connect(source)
        return self.connections[key]

    def send(self, method, path, body=None, token=None, status=200, source="127.0.0.1"):
        got, text = exchange(self.own_connection(source), method, path, body, token)
        assert got == status, (method, path, got, text[:200])
        return text

    def call(self, *args, **options):
        return json.loads(self.send(*args, **options))

    def join(self, number):
        # One address may sign up 600 people an hour.
        login = {"name": f"grower{number}", "password": PASSWORD}
        return self.call("POST", "/join", login, source=f"127.0.0.{1 + number // 400}")["token"]

    def open_season(self, day_seconds=1, starts_in=None):
        """Returns the new season's path."""
        steward = self.call("POST", "/login", {"name": "steward", "password": PASSWORD})["token"]
        new = {"name": "Winter", "day_seconds": day_seconds}
        if starts_in:
            now = datetime.datetime.now(datetime.timezone.utc)
            new["starts_at"] = (now + datetime.timedelta(seconds=starts_in)).isoformat()
        return "/seasons/" + self.call("POST", "/seasons", new, steward, 201)["id"]

    def side_by_side(self, tokens, work):
        """Calls `work(token)` for 20 growers at a time. They share their saves, so a slow disk holds them
        up much less than if they took turns."""
        with ThreadPoolExecutor(20) as pool:
            list(pool.map(work, tokens))
        while self.connections:
            self.connections.popitem()[1].close()

    def sow(self, season, tokens, standing=STANDING):
        def sow_one(token):
            self.call("POST", f"{season}/plant", {"name": "Goliath"}, token, 201)
            if standing:
                self.call("PUT", f"{season}/plant/standing", standing, token)

        self.side_by_side(tokens, sow_one)

    def leave_sheets(self, season, day, sheet, tokens):
        def leave_one(token):
            path = f"{season}/plant/orders/{day}"
            status, text = exchange(self.own_connection(), "PUT", path, sheet, token)
            if status == 409 and self.today(season) > day:
                raise TooLate(path)
            assert status == 200, (path, status, text[:200])

        self.side_by_side(tokens, leave_one)

    def read_all(self, season, token):
        """All that a grower can read about a season that has had its show."""
        routes = ["", "/weather", "/tapes", "/results", "/plant"]
        routes += [f"/plant/{part}" for part in ("sketch", "diary", "orders", "standing")]
        return [self.send("GET", season + route, token=token) for route in routes]

    def today(self, season):
        """This is 121 once the show has been held."""
        return self.call("GET", season).get("today", 121)

    def today_in_crowd(self, season):
        """Like anyone else in a crowd, this may get 503, and then asks again."""
        deadline = time.monotonic() + 30
        while True:
            with contextlib.closing(self.connect()) as connection:
                status, text = exchange(connection, "GET", season, None, None)
            if status == 200:
                return json.loads(text)["today"]
            assert status == 503 and time.monotonic() < deadline, (status, text)

    def wait_for_day(self, season, day, patience=30, ask=today):
        """Fails if the season stays on any earlier day for `patience` seconds."""
        seen, since = 0, 0
        while (today := ask(self, season)) < day:
            if today > seen:
                seen, since = today, time.monotonic()
            assert time.monotonic() < since + patience, f"the season is stuck on day {today}"
            time.sleep(0.02)

    @contextlib.contextmanager
    def readers(self, path, token, connections):
        """During the `with`, each connection asks again as soon as it's answered. Every reply has to be
        200 or 503, and some have to be 200."""
        statuses, is_over = [], threading.Event()

        def keep_asking():
            connection = self.connect()
            while not is_over.is_set():
                try:
                    statuses.append(exchange(connection, "GET", path, None, token)[0])
                except (OSError, http.client.HTTPException) as error:
                    return statuses.append(repr(error))

        threads = [threading.Thread(target=keep_asking) for _ in range(connections)]
        for thread in threads:
            thread.start()
        try:
            yield
        finally:
            is_over.set()
            for thread in threads:
                thread.join()
        assert set(statuses) - {503} == {200}, (path, collections.Counter(statuses))

    @contextlib.contextmanager
    def slow_readers(self, path, token, connections):
        """During the `with`, each connection has asked many times, and takes none of its replies."""
        request = f"GET {path} HTTP/1.1\r\nhost: 127.0.0.1\r\nauthorization: Bearer {token}\r\n\r\n"
        with contextlib.ExitStack() as sockets:
            for _ in range(connections):
                reader = sockets.enter_context(socket.create_connection(("127.0.0.1", self.port)))
                reader.sendall(request.encode() * 20)
            yield

    def peak_memory(self):
        with open(f"/proc/{self.process.pid}/status") as status:
            return next(" ".join(line.split()) for line in status if line.startswith("VmHWM"))


def exchange(connection, method, path, body, token):
    headers = {"content-type": "application/json"}
    if token:
        headers["authorization"] = f"Bearer {token}"
    connection.request(method, path, json.dumps(body) if isinstance(body, dict) else body, headers)
    reply = connection.getresponse()
    return reply.status, reply.read()


@contextlib.contextmanager
def prepared_season(growers, prepare):
    """Gives a server with 64 MB, a season on it that has begun, and its growers' tokens, once
    `prepare(server, season, tokens)` has left their orders.

    The days don't wait for that. So on a machine that's too slow, it starts over with more notice."""
    for notice in (0, 30, 150):
        with Server(os.environ["PROGRAM"], f"data{notice}", memory="64M") as server:
            tokens = [server.join(number) for number in range(growers)]
            season = server.open_season(starts_in=notice)
            try:
                prepare(server, season, tokens)
            except TooLate:
                continue
            server.wait_for_day(season, 2, patience=notice + 30)
            yield server, season, tokens
            return
    raise TooLate("even with the most notice")


def full_sheet(day, cuts):
    if day == 70:
        orders = [{"do": "cut" if cuts else "pinch", "at": spot} for spot in SPOTS]
    elif day in (25, 35, 45):
        # Left with all its fruit, a vine can take until day 80 or later to fill its plot.
        orders = [{"do": "remove", "at": spot} for spot in SPOTS if spot != "m9"]
    else:
        orders = [{"do": "remove", "at": "m15s4"}]
    return json.dumps({"orders": [orders[at % len(orders)] for at in range(MOST_ORDERS)]})


def open_largest_season(server, tokens):
    """Each grower leaves all five standing orders, and a full sheet for every day. Nine in ten cut
    every stem on day 70, which makes the longest diary pages. Returns the season's path, and its calendar
    as it was opened."""
    season = server.open_season(starts_in=180)
    opened = server.call("GET", season)
    server.sow(season, tokens)
    cutters = [token for number, token in enumerate(tokens) if number % 10 > 0]
    for day in range(1, 121):
        server.leave_sheets(season, day, full_sheet(day, cuts=False), tokens[::10])
        server.leave_sheets(season, day, full_sheet(day, cuts=True), cutters)
    return season, opened
