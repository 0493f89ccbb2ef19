"""The built server, as a process. client.py calls it."""
import os, resource, socket, subprocess

from client import PASSWORD


def free_port():
    with socket.socket() as probe:
        probe.bind(("127.0.0.1", 0))
        return probe.getsockname()[1]


class Server:
    """Runs the program on this data until the end of a `with`, and then kills it."""

    def __init__(self, program, data, memory="256M"):
        self.port = int(os.environ.get("PORT") or free_port())
        settings = {
            "PORT": str(self.port), "DATA": data, "STET_MEMORY": memory,
            "STEWARD_NAME": "steward", "STEWARD_PASSWORD": PASSWORD,
        }
        self.process = subprocess.Popen(
            [program], env=os.environ | settings, stdout=subprocess.PIPE, stderr=subprocess.DEVNULL
        )
        assert self.process.stdout.readline(), "the server didn't start"

    def __enter__(self):
        return self

    def __exit__(self, *_):
        self.process.kill()
        self.process.wait()

    def limit_files(self, size):
        resource.prlimit(self.process.pid, resource.RLIMIT_FSIZE, (size, resource.RLIM_INFINITY))

    def peak_memory(self):
        with open(f"/proc/{self.process.pid}/status") as status:
            return next(" ".join(line.split()) for line in status if line.startswith("VmHWM"))
