"""Crowds that read from the built server, and a client for calling it while they do."""
import collections, contextlib, http.client, socket, threading, time

from client import Client, exchange


class PatientClient(Client):
    """Like anyone else in a crowd, this may get 503, and then asks again. It connects anew each time, since
    a crowded server may close an idle connection."""

    def request(self, method, path, body=None, token=None, source="127.0.0.1"):
        deadline = time.monotonic() + 30
        while True:
            with contextlib.closing(self.connect(source)) as connection:
                status, text = exchange(connection, method, path, body, token)
            if status != 503 or time.monotonic() >= deadline:
                return status, text


@contextlib.contextmanager
def readers(server, path, token, connections):
    """During the `with`, each connection asks again as soon as it's answered. Every reply has to be
    200 or 503, and some have to be 200."""
    statuses, is_over = [], threading.Event()

    def keep_asking():
        connection = Client(server).connect()
        while not is_over.is_set():
            try:
                statuses.append(exchange(connection, "GET", path, None, token)[0])
            except (OSError, http.client.HTTPException) as error:
                return statuses.append(repr(error))

    threads = [threading.Thread(target=keep_asking) for _ in range(connections)]
    for thread in threads:
        thread.start()
    try:
        yield
    finally:
        is_over.set()
        for thread in threads:
            thread.join()
    assert set(statuses) - {503} == {200}, (path, collections.Counter(statuses))


@contextlib.contextmanager
def slow_readers(server, path, token, connections):
    """During the `with`, each connection has asked many times, and takes none of its replies."""
    request = f"GET {path} HTTP/1.1\r\nhost: 127.0.0.1\r\nauthorization: Bearer {token}\r\n\r\n"
    with contextlib.ExitStack() as sockets:
        for _ in range(connections):
            reader = sockets.enter_context(socket.create_connection(("127.0.0.1", server.port)))
            reader.sendall(request.encode() * 20)
        yield
