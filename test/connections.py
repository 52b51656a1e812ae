#!/usr/bin/env python3
"""Ends real connections to the built server in every way: mid-line, mid-call, and by a shutdown."""
import json
import os
import socket
import time

from support.server import Client, example, replies_to, run_tests, running_server
from support.towns import largest_grid, random_grid


def test_a_client_that_has_finished_sending_is_still_answered():
    client = Client()
    client.send(1, "load", **random_grid(6, 6, 40, 3, 500, 20))
    client.send(2, "compare")
    client.socket.shutdown(socket.SHUT_WR)
    assert client.result(2)["status"] == "finished"
    assert client.lines.read() == b""


def test_the_last_request_needs_no_newline():
    replies = replies_to(example("hillside.jsonl").rstrip())
    assert sorted(reply["id"] for reply in replies if "result" in reply) == [1, 2, 3]


def test_wherever_the_input_ends_every_request_gets_an_answer():
    text = example("hillside.jsonl")
    for size in range(len(text) + 1):
        begun = len(text[:size].splitlines())
        whole = (text[:size] + text[size:size + 1]).count(b"\n")
        answers = [reply for reply in replies_to(text[:size]) if "id" in reply]
        results = sorted(answer["id"] for answer in answers if "result" in answer)
        assert results == list(range(1, whole + 1)), size
        errors = [answer["error"]["code"] for answer in answers if "error" in answer]
        assert errors == [-32700] * (begun - whole), size


def test_a_line_may_be_a_mebibyte_and_no_more():
    request = b'{"jsonrpc":"2.0","id":1,"method":"cancel","params":{"id":2}}'
    client = Client()
    client.socket.sendall(request.ljust(1 << 20) + b"\n")
    assert client.result(1) == {"was_running": False}
    client.socket.sendall(request.ljust((1 << 20) + 1) + b"\n")
    assert json.loads(client.lines.read())["error"]["code"] == -32600


def cpu_ticks(server):
    with open(f"/proc/{server.pid}/stat") as stat:
        return sum(map(int, stat.read().rpartition(")")[2].split()[11:13]))


def leave_during_a_call(server):
    """The comparison would keep a core busy for many minutes, so an idle second shows it stopped."""
    client = Client()
    client.call("load", **largest_grid(room=1100, max_capacity=40))
    client.send(1, "compare")
    client.read_until(lambda message: message["method"] == "progress")
    client.lines.close()
    client.socket.close()
    for _ in range(30):
        before = cpu_ticks(server)
        time.sleep(1)
        if cpu_ticks(server) - before <= 2:
            return
    raise AssertionError("the server is still working for a client that has gone")


def stop_during_a_call(server):
    client = Client()
    client.call("load", **largest_grid(room=1100, max_capacity=40))
    client.send(1, "compare")
    client.read_until(lambda message: message["method"] == "progress")
    server.terminate()
    assert client.result(1)["status"] == "cut_short"
    assert server.wait(10) == 0


if __name__ == "__main__":
    with running_server() as server:
        run_tests(globals())
        if os.path.exists("/proc/self/stat"):
            leave_during_a_call(server)
        stop_during_a_call(server)
