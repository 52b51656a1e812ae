#!/usr/bin/env python3
"""Times the built server on large towns whose shelters are tight."""
import gc
import json
import random
import time

from run import Client, replay, run_tests, running_server

# An answer has millions of objects and no cycles, and looking for some doubles these tests' time.
gc.disable()


def streets(blocks, width):
    """The ends of a grid's lanes: first those along its rows, and then those between them."""
    along = [(i, i + 1) for i in range(blocks - 1) if (i + 1) % width]
    return along + [(i, i + width) for i in range(blocks - width)]


def describe(people, lanes, shelters):
    """A lane is (block, block, minutes, capacity), and a shelter is (block, size, minutes, capacity)."""
    ways = [(f"b{a}", f"b{b}", minutes, capacity) for a, b, minutes, capacity in lanes]
    ways += [(f"b{block}", f"s{j}", *lane) for j, (block, _, *lane) in enumerate(shelters)]
    return {
        "blocks": [{"name": f"b{i}", "people": count} for i, count in enumerate(people)],
        "shelters": [{"name": f"s{j}", "size": size} for j, (_, size, *_) in enumerate(shelters)],
        "lanes": [{"name": f"{k}:{a}-{b}", "from": a, "to": b, "minutes": minutes, "capacity": capacity}
                  for k, (a, b, minutes, capacity) in enumerate(ways)],
    }


def uneven_grid(people, width, least_capacity, shelters):
    lanes = [(a, b, 1 + k * k % 11, least_capacity + k % 11)
             for k, (a, b) in enumerate(streets(len(people), width))]
    return describe(people, lanes, shelters)


def draw_town(seed):
    """A town near the quotas, of any shape, with crowded blocks or none, and little room to spare."""
    rng = random.Random(seed)
    blocks, width = rng.choice([500, 900, 1000]), rng.choice([4, 10, 20, 50, 100])
    count = rng.choice([3, 10, 30, 60, 100])
    shape = rng.choice(["grid", "grid", "grid", "river", "branches", "ring"])
    ends = streets(blocks, width)
    if shape == "river":
        ends = [(a, b) for a, b in ends if not a < blocks // 2 <= b or a % 5 == 4]
    elif shape == "branches":
        ends = [(rng.randrange(max(i - width, 0), i), i) for i in range(1, blocks)]
        ends += rng.sample(streets(blocks, width), 100)
    elif shape == "ring":
        ends = [(i, (i + 1) % blocks) for i in range(blocks)]
        ends += [(i, (i + width) % blocks) for i in rng.sample(range(blocks), 400)]
    longest, narrowest = rng.choice([1, 4, 11, 30]), rng.choice([1, 5, 15, 40])
    lanes = [(a, b, rng.randint(1, longest), narrowest + rng.randrange(11))
             for a, b in ends[:2000 - count]]

    population, crowds = rng.choice([50_000, 100_000]), rng.choice([0, 1, 1, 3, 10])
    people = [population * (6 if crowds else 10) // 10 // blocks] * blocks
    for _ in range(crowds):
        people[rng.choice([0, rng.randrange(blocks)])] += population * 4 // 10 // crowds

    size = int(population * rng.choice([0.5, 0.9, 1, 1.05, 1.2])) // count + 1
    reach = rng.choice([blocks, blocks, blocks // 2, blocks // 10])
    shelters = [(rng.randrange(reach), size, 1, 100) for _ in range(count)]
    if rng.random() < 0.3:
        shelters[-1] = (0, 100_000, 15, 200)
    return describe(people, lanes, shelters)


def timed_plan(neighborhood):
    client = Client()
    client.call("load", **neighborhood)
    began = time.monotonic()
    client.send(1, "scenario", progress_every=0)
    line = client.lines.readline()
    seconds = time.monotonic() - began
    answer = json.loads(line)
    assert "result" in answer, answer
    report = answer["result"]
    replay(neighborhood, [], report)
    return report["outcome"], seconds


def plan_within_30_seconds(neighborhood):
    outcome, seconds = timed_plan(neighborhood)
    assert seconds < 30, f"the drill took {seconds:.0f} s to plan"
    return outcome


def finished(minutes, sheltered):
    return {"status": "finished", "minutes": minutes, "sheltered": sheltered, "stranded": 0}


def test_an_even_town_with_a_distant_park():
    shelters = [(17 * j % 900, 950, 1, 100) for j in range(90)] + [(0, 100_000, 15, 200)]
    town = uneven_grid([100] * 900, 10, 5, shelters)
    assert plan_within_30_seconds(town) == finished(320, 90_000)


def test_a_town_with_a_stadium():
    shelters = [(9 * j + 1, 750, 1, 100) for j in range(100)]
    town = uneven_grid([30_000] + [50] * 899, 100, 15, shelters)
    assert plan_within_30_seconds(town) == finished(1001, 74_950)


def test_a_tight_town_is_planned_in_seconds_whatever_its_shape():
    """slow/towns.py tries many more."""
    for seed in range(8):
        plan_within_30_seconds(draw_town(seed))


if __name__ == "__main__":
    with running_server():
        run_tests(globals())
