#!/usr/bin/env python3
"""Times the built server on large towns whose shelters are tight."""
import time

from run import Client, replay, run_tests, running_server


def streets(blocks, width):
    """The ends of a grid's lanes: first those along its rows, and then those between them."""
    along = [(i, i + 1) for i in range(blocks - 1) if (i + 1) % width]
    return along + [(i, i + width) for i in range(blocks - width)]


def describe(people, lanes, shelters):
    """A lane is (block, block, minutes, capacity), and a shelter is (block, size, minutes, capacity)."""
    ways = [(f"b{a}", f"b{b}", minutes, capacity) for a, b, minutes, capacity in lanes]
    ways += [(f"b{block}", f"s{j}", *lane) for j, (block, _, *lane) in enumerate(shelters)]
    return {
        "blocks": [{"name": f"b{i}", "people": count} for i, count in enumerate(people)],
        "shelters": [{"name": f"s{j}", "size": size} for j, (_, size, *_) in enumerate(shelters)],
        "lanes": [{"name": f"{k}:{a}-{b}", "from": a, "to": b, "minutes": minutes, "capacity": capacity}
                  for k, (a, b, minutes, capacity) in enumerate(ways)],
    }


def uneven_grid(people, width, least_capacity, shelters):
    lanes = [(a, b, 1 + k * k % 11, least_capacity + k % 11)
             for k, (a, b) in enumerate(streets(len(people), width))]
    return describe(people, lanes, shelters)


def timed_plan(neighborhood):
    client = Client()
    client.call("load", **neighborhood)
    began = time.monotonic()
    report = client.call("scenario", progress_every=0)
    seconds = time.monotonic() - began
    replay(neighborhood, [], report)
    return report["outcome"], seconds


def plan_within_30_seconds(neighborhood):
    outcome, seconds = timed_plan(neighborhood)
    assert seconds < 30, f"the drill took {seconds:.0f} s to plan"
    return outcome


def finished(minutes, sheltered):
    return {"status": "finished", "minutes": minutes, "sheltered": sheltered, "stranded": 0}


def test_an_even_town_with_a_distant_park():
    shelters = [(17 * j % 900, 950, 1, 100) for j in range(90)] + [(0, 100_000, 15, 200)]
    town = uneven_grid([100] * 900, 10, 5, shelters)
    assert plan_within_30_seconds(town) == finished(320, 90_000)


def test_a_town_with_a_stadium():
    shelters = [(9 * j + 1, 750, 1, 100) for j in range(100)]
    town = uneven_grid([30_000] + [50] * 899, 100, 15, shelters)
    assert plan_within_30_seconds(town) == finished(1001, 74_950)


if __name__ == "__main__":
    with running_server():
        run_tests(globals())
