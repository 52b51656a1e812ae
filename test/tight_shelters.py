#!/usr/bin/env python3
"""Times the built server on large towns whose shelters are tight."""
from support.plans import finished, plan
from support.server import run_tests, running_server
from support.towns import draw_tight_town, uneven_grid


def test_an_even_town_with_a_distant_park():
    shelters = [(17 * j % 900, 950, 1, 100) for j in range(90)] + [(0, 100_000, 15, 200)]
    town = uneven_grid([100] * 900, 10, 5, shelters)
    assert plan(town, within=30, progress_every=0).outcome == finished(320, 90_000)


def test_a_town_with_a_stadium():
    shelters = [(9 * j + 1, 750, 1, 100) for j in range(100)]
    town = uneven_grid([30_000] + [50] * 899, 100, 15, shelters)
    assert plan(town, within=30, progress_every=0).outcome == finished(1001, 74_950)


def test_a_tight_town_is_planned_in_seconds_whatever_its_shape():
    """slow/towns.py tries many more."""
    for seed in range(8):
        plan(draw_tight_town(seed), within=30, progress_every=0)


if __name__ == "__main__":
    with running_server():
        run_tests(globals())
