#!/usr/bin/env python3
"""Plans and compares the largest neighborhoods on the built server, and replays the plans."""
import concurrent.futures
import random

from support.plans import finished, plan
from support.server import Client, run_tests, running_server
from support.towns import largest_grid, one_sided_grid, random_grid, with_one_shelter


def test_the_largest_neighborhood():
    town = largest_grid(room=1100, max_capacity=40)
    assert plan(town, closed=["l500", "l501"]).outcome["status"] == "finished"


def test_the_largest_neighborhood_short_of_room():
    outcome = plan(largest_grid(room=500, max_capacity=40)).outcome
    assert (outcome["status"], outcome["stranded"]) == ("finished", 50_000)


def test_the_longest_drill():
    assert plan(random_grid(40, 25, 100, 3, 50_000, 20)).outcome["reason"] == "out_of_time"


def test_a_town_with_all_of_its_shelters_on_one_side():
    town = one_sided_grid(10, shelters=30, room=180, max_capacity=10, depth=3, stretch=10)
    assert plan(town, within=30).outcome == finished(514, 5000)


def test_a_town_is_planned_in_seconds_whatever_its_layout():
    rng = random.Random(1)
    for seed in range(12):
        shelters = rng.choice([5, 20, 60])
        layout = {
            "room": rng.choice([4000, 5100, 6000]) // shelters,
            "max_capacity": rng.choice([2, 10, 50]),
            "depth": rng.choice([2, 25]),
            "stretch": rng.choice([1, 5, 15]),
        }
        plan(one_sided_grid(10, shelters, seed=seed, **layout), within=30)


def test_a_plan_too_large_for_memory_only_stops_its_own_call():
    """100,000 people leave one by one, and each walks down 1,000 lanes."""
    ends = [(0, 1, 1)] * 300 + [(i, i + 1, 10_000) for i in range(1, 1000)]
    client = Client()
    client.call("load", **with_one_shelter([100_000] + [0] * 999, ends))
    client.send(1, "scenario", progress_every=0)
    assert client.read_until(lambda message: True)["error"]["code"] == -32603
    assert client.call("scenario", max_minutes=5)["outcome"]["reason"] == "out_of_time"


def test_a_comparison_agrees_with_its_scenarios():
    town = random_grid(6, 6, 40, 3, 500, 20)
    client = Client()
    client.call("load", **town)
    ranking = client.call("compare", progress_every=0)["ranking"]
    assert len(ranking) == len(town["lanes"])
    with concurrent.futures.ThreadPoolExecutor(16) as clients:
        outcomes = list(clients.map(lambda entry: plan(town, closed=[entry["lane"]]).outcome, ranking))
    figures = [(outcome["stranded"], outcome["minutes"]) for outcome in outcomes]
    assert figures == [(entry["stranded"], entry["minutes"]) for entry in ranking]
    harms = [(entry["stranded"], entry["cut_off"], entry["minutes"]) for entry in ranking]
    assert harms == sorted(harms, reverse=True)


def test_the_largest_comparison_can_be_canceled():
    client = Client()
    client.call("load", **largest_grid(room=5000, max_capacity=200))
    client.send(1, "compare", progress_every=0)
    client.read_until(lambda message: "lane" in message["params"])
    assert client.call("cancel", id=1) == {"was_running": True}
    result = client.result(1)
    assert result["status"] == "cut_short" and result["ranking"] and result["not_started"]
    assert sum(len(result[key]) for key in ["ranking", "cut_short", "not_started"]) == 2000


if __name__ == "__main__":
    with running_server():
        run_tests(globals())
