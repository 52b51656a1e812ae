#!/usr/bin/env python3
"""Drives the built server over real sockets, and replays its plans from the JSON alone."""
import collections
import concurrent.futures
import contextlib
import json
import os
import pathlib
import random
import socket
import subprocess
import time

PORT = int(os.environ["PORT"])
EXAMPLE = pathlib.Path(__file__).resolve().parent.parent / "examples/hillside.jsonl"


class Client:
    def __init__(self):
        self.socket = socket.create_connection(("127.0.0.1", PORT), timeout=120)
        self.lines = self.socket.makefile("rb")

    def send(self, id, method, /, **params):
        request = {"jsonrpc": "2.0", "id": id, "method": method, "params": params}
        self.socket.sendall(json.dumps(request).encode() + b"\n")

    def read_until(self, is_wanted):
        for line in self.lines:
            message = json.loads(line)
            if is_wanted(message):
                return message
        raise AssertionError("the server closed the connection")

    def result(self, id):
        answer = self.read_until(lambda message: message.get("id") == id)
        assert "result" in answer, answer
        return answer["result"]

    def call(self, method, **params):
        self.send(0, method, **params)
        return self.result(0)


def grid(width, height, people, shelters, room, max_capacity, seed=1):
    """Blocks on a grid of lanes, with each shelter beside a random block."""
    rng = random.Random(seed)
    cells = [(x, y) for x in range(width) for y in range(height)]
    ends = [(f"{x},{y}", f"{x + 1},{y}") for x, y in cells if x + 1 < width]
    ends += [(f"{x},{y}", f"{x},{y + 1}") for x, y in cells if y + 1 < height]
    ends += [("%d,%d" % rng.choice(cells), f"s{i}") for i in range(shelters)]
    return {
        "blocks": [{"name": f"{x},{y}", "people": people} for x, y in cells],
        "shelters": [{"name": f"s{i}", "size": room} for i in range(shelters)],
        "lanes": [
            {"name": f"l{i}", "from": a, "to": b, "minutes": rng.randint(1, 4),
             "capacity": rng.randint(1, max_capacity)}
            for i, (a, b) in enumerate(ends)
        ],
    }


def replay(neighborhood, closed, report):
    """Walks every group through the neighborhood, and counts everyone in each minute."""
    lanes = {lane["name"]: lane for lane in neighborhood["lanes"] if lane["name"] not in closed}
    at_home = {block["name"]: block["people"] for block in neighborhood["blocks"]}
    room = {shelter["name"]: shelter["size"] for shelter in neighborhood["shelters"]}
    population = sum(at_home.values())
    entered, set_off, came_out, arrived = (collections.Counter() for _ in range(4))
    for route in report["routes"]:
        for group in route["groups"]:
            place, now, people = route["block"], 0, group["people"]
            assert len(group["enters"]) == len(route["lanes"])
            for name, start in zip(route["lanes"], group["enters"]):
                lane = lanes[name]
                assert start >= now
                place = {lane["from"]: lane["to"], lane["to"]: lane["from"]}[place]
                now = start + lane["minutes"]
                entered[name, start] += people
                set_off[start] += people
                came_out[now] += people
            assert (place, now) == (route["shelter"], group["arrives"])
            at_home[route["block"]] -= people
            room[place] -= people
            arrived[now] += people

    assert all(people <= lanes[name]["capacity"] for (name, _), people in entered.items())
    assert min(room.values()) >= 0
    left = {entry["block"]: entry["people"] for entry in report["left_at_home"]}
    assert left == {block: people for block, people in at_home.items() if people != 0}

    walking = sheltered = 0
    outcome = report["outcome"]
    for minute, census in enumerate(report["timeline"]):
        walking += set_off[minute] - came_out[minute]
        sheltered += arrived[minute]
        waiting = population - walking - sheltered - outcome["stranded"]
        assert census == {"minute": minute, "waiting": waiting, "walking": walking,
                          "sheltered": sheltered, "stranded": outcome["stranded"]}
    assert (walking, sheltered) == (0, outcome["sheltered"])
    assert (outcome["status"] == "finished") == (waiting == 0)


def plan(neighborhood, closed=()):
    client = Client()
    client.call("load", **neighborhood)
    report = client.call("scenario", closed=closed)
    replay(neighborhood, closed, report)
    return report["outcome"]


def largest(room, max_capacity):
    """1,000 blocks, 100,000 people, 100 shelters and 2,000 lanes."""
    neighborhood = grid(40, 25, 100, 100, room, max_capacity)
    del neighborhood["lanes"][:-2000]
    return neighborhood


def test_the_largest_neighborhood():
    assert plan(largest(room=1100, max_capacity=40), ["l500", "l501"])["status"] == "finished"


def test_the_largest_neighborhood_short_of_room():
    outcome = plan(largest(room=500, max_capacity=40))
    assert (outcome["status"], outcome["stranded"]) == ("finished", 50_000)


def test_the_longest_drill():
    assert plan(grid(40, 25, 100, 3, 50_000, 20))["reason"] == "out_of_time"


def town(people, shelters, room, max_capacity, depth, stretch, seed=1):
    """500 blocks, with every shelter in the first `depth` streets and walks `stretch` times as long."""
    neighborhood = grid(25, 20, people, shelters, room, max_capacity, seed)
    rng = random.Random(seed)
    for lane in neighborhood["lanes"][-shelters:]:
        lane["from"] = f"{rng.randrange(depth)},{rng.randrange(20)}"
    for lane in neighborhood["lanes"]:
        lane["minutes"] *= stretch
    return neighborhood


def plan_in_seconds(neighborhood):
    """These towns take about 6 seconds at most, so the limit leaves room for a much slower machine."""
    began = time.monotonic()
    outcome = plan(neighborhood)
    seconds = time.monotonic() - began
    assert seconds < 45, f"the drill took {seconds:.0f} s to plan"
    return outcome


def test_a_town_with_all_of_its_shelters_on_one_side():
    outcome = plan_in_seconds(town(10, shelters=30, room=180, max_capacity=10, depth=3, stretch=10))
    assert outcome == {"status": "finished", "minutes": 514, "sheltered": 5000, "stranded": 0}


def test_a_town_is_planned_in_seconds_whatever_its_layout():
    rng = random.Random(1)
    for seed in range(12):
        shelters = rng.choice([5, 20, 60])
        layout = {
            "room": rng.choice([4000, 5100, 6000]) // shelters,
            "max_capacity": rng.choice([2, 10, 50]),
            "depth": rng.choice([2, 25]),
            "stretch": rng.choice([1, 5, 15]),
        }
        plan_in_seconds(town(10, shelters, seed=seed, **layout))


def test_a_plan_too_large_for_memory_only_stops_its_own_call():
    """100,000 people leave one by one, and each walks down 1,000 lanes."""
    ends = [(0, 1, 1)] * 300 + [(i, i + 1, 10_000) for i in range(1, 1000)]
    client = Client()
    client.call(
        "load",
        blocks=[{"name": str(i), "people": 0 if i else 100_000} for i in range(1000)],
        shelters=[{"name": "1000", "size": 100_000}],
        lanes=[{"name": f"l{i}", "from": str(a), "to": str(b), "minutes": 1, "capacity": capacity}
               for i, (a, b, capacity) in enumerate(ends)],
    )
    client.send(1, "scenario", progress_every=0)
    assert client.read_until(lambda message: True)["error"]["code"] == -32603
    assert client.call("scenario", max_minutes=5)["outcome"]["reason"] == "out_of_time"


def test_a_comparison_agrees_with_its_scenarios():
    neighborhood = grid(6, 6, 40, 3, 500, 20)
    client = Client()
    client.call("load", **neighborhood)
    ranking = client.call("compare", progress_every=0)["ranking"]
    assert len(ranking) == len(neighborhood["lanes"])
    with concurrent.futures.ThreadPoolExecutor(16) as clients:
        outcomes = list(clients.map(lambda entry: plan(neighborhood, [entry["lane"]]), ranking))
    figures = [(outcome["stranded"], outcome["minutes"]) for outcome in outcomes]
    assert figures == [(entry["stranded"], entry["minutes"]) for entry in ranking]
    harms = [(entry["stranded"], entry["cut_off"], entry["minutes"]) for entry in ranking]
    assert harms == sorted(harms, reverse=True)


def test_the_largest_comparison_can_be_canceled():
    client = Client()
    client.call("load", **largest(room=5000, max_capacity=200))
    client.send(1, "compare", progress_every=0)
    client.read_until(lambda message: "lane" in message["params"])
    assert client.call("cancel", id=1) == {"was_running": True}
    result = client.result(1)
    assert result["status"] == "cut_short" and result["ranking"] and result["not_started"]
    assert sum(len(result[key]) for key in ["ranking", "cut_short", "not_started"]) == 2000


def test_a_client_that_has_finished_sending_is_still_answered():
    client = Client()
    client.send(1, "load", **grid(6, 6, 40, 3, 500, 20))
    client.send(2, "compare")
    client.socket.shutdown(socket.SHUT_WR)
    assert client.result(2)["status"] == "finished"
    assert client.lines.read() == b""


def replies_to(text):
    """Sends the text and closes the sending side, as examples/send.py does."""
    client = Client()
    client.socket.sendall(text)
    client.socket.shutdown(socket.SHUT_WR)
    return [json.loads(line) for line in client.lines]


def test_the_last_request_needs_no_newline():
    replies = replies_to(EXAMPLE.read_bytes().rstrip())
    assert sorted(reply["id"] for reply in replies if "result" in reply) == [1, 2, 3]


def test_wherever_the_input_ends_every_request_gets_an_answer():
    text = EXAMPLE.read_bytes()
    for size in range(len(text) + 1):
        begun = len(text[:size].splitlines())
        whole = (text[:size] + text[size:size + 1]).count(b"\n")
        answers = [reply for reply in replies_to(text[:size]) if "id" in reply]
        results = sorted(answer["id"] for answer in answers if "result" in answer)
        assert results == list(range(1, whole + 1)), size
        errors = [answer["error"]["code"] for answer in answers if "error" in answer]
        assert errors == [-32700] * (begun - whole), size


def test_a_line_may_be_a_mebibyte_and_no_more():
    request = b'{"jsonrpc":"2.0","id":1,"method":"cancel","params":{"id":2}}'
    client = Client()
    client.socket.sendall(request.ljust(1 << 20) + b"\n")
    assert client.result(1) == {"was_running": False}
    client.socket.sendall(request.ljust((1 << 20) + 1) + b"\n")
    assert json.loads(client.lines.read())["error"]["code"] == -32600


def cpu_ticks(server):
    with open(f"/proc/{server.pid}/stat") as stat:
        return sum(map(int, stat.read().rpartition(")")[2].split()[11:13]))


def leave_during_a_call(server):
    """The comparison would keep a core busy for many minutes, so an idle second shows it stopped."""
    client = Client()
    client.call("load", **largest(room=1100, max_capacity=40))
    client.send(1, "compare")
    client.read_until(lambda message: message["method"] == "progress")
    client.lines.close()
    client.socket.close()
    for _ in range(30):
        before = cpu_ticks(server)
        time.sleep(1)
        if cpu_ticks(server) - before <= 2:
            return
    raise AssertionError("the server is still working for a client that has gone")


def stop_during_a_call(server):
    client = Client()
    client.call("load", **largest(room=1100, max_capacity=40))
    client.send(1, "compare")
    client.read_until(lambda message: message["method"] == "progress")
    server.terminate()
    assert client.result(1)["status"] == "cut_short"
    assert server.wait(10) == 0


@contextlib.contextmanager
def running_server():
    command = [os.environ["PROGRAM"], "--listen", f"127.0.0.1:{PORT}"]
    server = subprocess.Popen(command, stdout=subprocess.PIPE)
    try:
        assert server.stdout.readline().startswith(b"listening")
        yield server
    finally:
        server.kill()


def run_tests(names):
    for name, test in list(names.items()):
        if name.startswith("test_"):
            began = time.monotonic()
            test()
            print(f"{name}: {time.monotonic() - began:.1f} s", flush=True)


def main():
    with running_server() as server:
        run_tests(globals())
        if os.path.exists("/proc/self/stat"):
            leave_during_a_call(server)
        stop_during_a_call(server)


if __name__ == "__main__":
    main()
