"""Asks the server for a plan, and checks it from its JSON alone."""
import collections
import math
import time

from support.server import Client

Planned = collections.namedtuple("Planned", "outcome seconds")


def plan(town, within=math.inf, **params):
    """Runs a scenario and replays it. Its whole answer has to arrive `within` that many seconds."""
    client = Client()
    began = time.monotonic()
    client.call("load", **town)
    report = client.call("scenario", **params)
    seconds = client.last_arrival - began
    assert seconds < within, f"the drill took {seconds:.0f} s to plan"
    replay(town, params.get("closed", []), report)
    return Planned(report["outcome"], seconds)


def finished(minutes, sheltered):
    return {"status": "finished", "minutes": minutes, "sheltered": sheltered, "stranded": 0}


def replay(town, closed, report):
    """Walks every group through the town, and counts everyone in each minute."""
    lanes = {lane["name"]: lane for lane in town["lanes"] if lane["name"] not in closed}
    at_home = {block["name"]: block["people"] for block in town["blocks"]}
    room = {shelter["name"]: shelter["size"] for shelter in town["shelters"]}
    population = sum(at_home.values())
    entered, set_off, came_out, arrived = (collections.Counter() for _ in range(4))
    for route in report["routes"]:
        for group in route["groups"]:
            place, now, people = route["block"], 0, group["people"]
            assert len(group["enters"]) == len(route["lanes"])
            for name, start in zip(route["lanes"], group["enters"]):
                lane = lanes[name]
                assert start >= now
                place = {lane["from"]: lane["to"], lane["to"]: lane["from"]}[place]
                now = start + lane["minutes"]
                entered[name, start] += people
                set_off[start] += people
                came_out[now] += people
            assert (place, now) == (route["shelter"], group["arrives"])
            at_home[route["block"]] -= people
            room[place] -= people
            arrived[now] += people

    assert all(people <= lanes[name]["capacity"] for (name, _), people in entered.items())
    assert min(room.values()) >= 0
    left = {entry["block"]: entry["people"] for entry in report["left_at_home"]}
    assert left == {block: people for block, people in at_home.items() if people != 0}

    walking = sheltered = 0
    outcome = report["outcome"]
    for minute, census in enumerate(report["timeline"]):
        walking += set_off[minute] - came_out[minute]
        sheltered += arrived[minute]
        waiting = population - walking - sheltered - outcome["stranded"]
        assert census == {"minute": minute, "waiting": waiting, "walking": walking,
                          "sheltered": sheltered, "stranded": outcome["stranded"]}
    assert (walking, sheltered) == (0, outcome["sheltered"])
    assert (outcome["status"] == "finished") == (waiting == 0)
