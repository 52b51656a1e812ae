#!/usr/bin/env python3
"""Plans towns whose routes are so many and so long that they take a lot of memory."""
import random

from run import Client, run_tests, running_server
from tight import uneven_grid


def draw_long_town(seed):
    """Everyone walks to one end. Longer towns have shorter names, to keep answers under 100 MB."""
    rng = random.Random(seed)
    width = rng.choice([6, 8, 10, 20, 40])
    shelters = [(j, 100_000 // width + 1, 1, 100) for j in range(width)]
    town = uneven_grid([100] * 1000, width, rng.randint(90 // width, 20), shelters)
    for k, lane in enumerate(town["lanes"]):
        lane["name"] = str(k).ljust(width - 2, "-")
    return town


def test_long_towns_get_all_of_their_routes():
    """slow/towns.py tries more, and replays them."""
    for seed in range(3):
        client = Client()
        client.call("load", **draw_long_town(seed))
        report = client.call("scenario", progress_every=0)
        groups = [group for route in report["routes"] for group in route["groups"]]
        assert sum(group["people"] for group in groups) == report["outcome"]["sheltered"] == 100_000


if __name__ == "__main__":
    with running_server():
        run_tests(globals())
