#!/usr/bin/env python3
"""Replays every route of a town that's 100 blocks long, with its shelters at one end."""
from support.plans import finished, plan
from support.server import run_tests, running_server
from support.towns import uneven_grid


def test_everyone_gets_a_route():
    shelters = [(j, 10_000, 1, 100) for j in range(10)]
    for least_capacity, minutes in [(15, 539), (5, 1100)]:
        town = uneven_grid([100] * 1000, 10, least_capacity, shelters)
        assert plan(town, progress_every=0).outcome == finished(minutes, 100_000)


if __name__ == "__main__":
    with running_server():
        run_tests(globals())
