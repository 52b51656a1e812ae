"""Starts the built server, and talks to it over real sockets."""
import contextlib
import gc
import json
import os
import pathlib
import socket
import subprocess
import time

PORT = int(os.environ["PORT"])
PROJECT = pathlib.Path(__file__).resolve().parents[2]

# A large answer has millions of objects and no cycles, and looking for some doubles a test's time.
gc.disable()


class Client:
    def __init__(self):
        self.socket = socket.create_connection(("127.0.0.1", PORT), timeout=120)
        self.lines = self.socket.makefile("rb")
        self.last_arrival = None  # when the latest line had all arrived, before it was parsed

    def send(self, id, method, /, **params):
        request = {"jsonrpc": "2.0", "id": id, "method": method, "params": params}
        self.socket.sendall(json.dumps(request).encode() + b"\n")

    def read_until(self, is_wanted):
        for line in self.lines:
            self.last_arrival = time.monotonic()
            message = json.loads(line)
            if is_wanted(message):
                return message
        raise AssertionError("the server closed the connection")

    def result(self, id):
        answer = self.read_until(lambda message: message.get("id") == id)
        assert "result" in answer, answer
        return answer["result"]

    def call(self, method, **params):
        self.send(0, method, **params)
        return self.result(0)


def example(name):
    return (PROJECT / "examples" / name).read_bytes()


def replies_to(text):
    """Sends the text and closes the sending side, as examples/send.py does."""
    client = Client()
    client.socket.sendall(text)
    client.socket.shutdown(socket.SHUT_WR)
    return [json.loads(line) for line in client.lines]


@contextlib.contextmanager
def running_server():
    command = [os.environ["PROGRAM"], "--listen", f"127.0.0.1:{PORT}"]
    server = subprocess.Popen(command, stdout=subprocess.PIPE)
    try:
        assert server.stdout.readline().startswith(b"listening")
        yield server
    finally:
        server.kill()


def run_tests(names):
    for name, test in list(names.items()):
        if name.startswith("test_"):
            began = time.monotonic()
            test()
            print(f"{name}: {time.monotonic() - began:.1f} s", flush=True)
