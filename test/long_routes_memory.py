#!/usr/bin/env python3
"""Checks that plans with many long routes fit in a call's memory, on drawn towns.

Replaying them would take too long here, so long_routes_replay.py replays two of their size.
"""
from support.server import Client, run_tests, running_server
from support.towns import draw_long_town


def test_long_towns_get_all_of_their_routes():
    """slow/towns.py tries more, and replays them."""
    for seed in range(3):
        client = Client()
        client.call("load", **draw_long_town(seed))
        report = client.call("scenario", progress_every=0)
        groups = [group for route in report["routes"] for group in route["groups"]]
        assert sum(group["people"] for group in groups) == report["outcome"]["sheltered"] == 100_000


if __name__ == "__main__":
    with running_server():
        run_tests(globals())
