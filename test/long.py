#!/usr/bin/env python3
"""Plans towns whose routes are so many and so long that they take a lot of memory."""
from run import run_tests, running_server
from tight import finished, plan_within_30_seconds, uneven_grid


def test_a_town_that_is_100_blocks_long_with_its_shelters_at_one_end():
    shelters = [(j, 10_000, 1, 100) for j in range(10)]
    for least_capacity, minutes in [(15, 539), (5, 1100)]:
        town = uneven_grid([100] * 1000, 10, least_capacity, shelters)
        assert plan_within_30_seconds(town) == finished(minutes, 100_000)


if __name__ == "__main__":
    with running_server():
        run_tests(globals())
