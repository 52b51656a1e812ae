#!/usr/bin/env python3
"""Rehearses the largest neighborhoods on the built server."""
import random
import time

from support.plans import plan
from support.server import Client, run_tests, running_server
from support.towns import largest_grid, random_grid, with_one_shelter


def rehearse_in_seconds(town, **params):
    """These take about 7 seconds at most, so the limit leaves room for a much slower machine."""
    client = Client()
    population = client.call("load", **town)["people"]
    began = time.monotonic()
    report = client.call("rehearse", **params)
    seconds = time.monotonic() - began
    assert seconds < 60, f"the rehearsal took {seconds:.0f} s"

    outcome = report["outcome"]
    for census in report["timeline"]:
        assert sum(census.values()) - census["minute"] == population
    for key in ["sheltered", "stranded"]:
        assert sum(block[key] for block in report["blocks"]) == outcome[key] == census[key]
    assert sum(shelter["people"] for shelter in report["shelters"]) == outcome["sheltered"]
    assert all(shelter["people"] <= shelter["size"] for shelter in report["shelters"])
    return report


def test_the_largest_rehearsal_strands_as_many_as_the_plan():
    town, closed = largest_grid(room=500, max_capacity=200), ["l500", "l501"]
    for lane in town["lanes"]:
        lane["capacity"] += 50

    # The first street is partly cut off. Other blocks are sent to any shelter, however far.
    rng = random.Random(1)
    cards = rehearse_in_seconds(town, max_minutes=0)["cards"]
    cards = [card for card in cards if not card["block"].startswith("0,")]
    shelters = [card["shelter"] for card in cards]
    cards = [{"block": card["block"], "shelter": rng.choice(shelters), "start": rng.randrange(30)}
             for card in cards]
    planned = plan(town, closed=closed).outcome
    with_backups = [{**card, "backup": rng.choice(sorted(set(shelters) - {card["shelter"]}))}
                    for card in cards]
    for given in [cards, with_backups]:
        rehearsed = rehearse_in_seconds(town, closed=closed, cards=given)["outcome"]
        assert rehearsed["stranded"] == planned["stranded"] == 50_000
        assert rehearsed["minutes"] >= planned["minutes"]


def test_a_rehearsal_in_which_everyone_queues_all_day():
    """People reach one junction singly, and leave it at one a minute."""
    ends = [(i, 999, 1) for i in range(999)] + [(999, 1000, 1)]
    report = rehearse_in_seconds(with_one_shelter([100] * 999 + [0], ends))
    assert (report["outcome"]["sheltered"], report["outcome"]["waiting"]) == (1439, 98_461)


def test_a_rehearsal_in_which_everyone_walks_alone_down_750_lanes():
    ends = [(i, 250, 1) for i in range(250)] + [(i, i + 1, 10_000) for i in range(250, 1000)]
    report = rehearse_in_seconds(with_one_shelter([400] * 250 + [0] * 750, ends))
    assert report["outcome"]["minutes"] == 399 + 1 + 750


def test_a_rehearsal_in_which_everyone_queues_all_day_for_a_backup():
    """Every card's shelter is closed off, and the 99 backups are all past one narrow lane."""
    ends = [(i, 998, 1) for i in range(998)] + [(998, 999, 1)]
    town = with_one_shelter([100] * 998 + [0, 0], ends + [(998, 1000, 1)])
    for i in range(99):
        town["shelters"].append({"name": f"s{i}", "size": 1 + i % 20})
        town["lanes"].append(
            {"name": f"to-s{i}", "from": "999", "to": f"s{i}", "minutes": 1, "capacity": 1})
    town["shelters"][-1]["size"] = 100_000
    cards = [{"block": str(i), "shelter": "1000", "backup": f"s{i % 99}"} for i in range(998)]
    report = rehearse_in_seconds(town, closed=["l999"], cards=cards)
    assert report["outcome"]["reason"] == "out_of_time"
    assert all(block["diverted"] == 100 for block in report["blocks"])


def test_the_longest_cards_can_be_written_out():
    ends = [(i, i + 1, 100) for i in range(1000)]
    report = rehearse_in_seconds(with_one_shelter([100] * 1000, ends, name_size=100))
    assert [len(card["lanes"]) for card in report["cards"]] == list(range(1000, 0, -1))


def test_a_comparison_of_cards_agrees_with_its_rehearsals():
    client = Client()
    client.call("load", **random_grid(6, 6, 40, 3, 500, 20))
    cards = client.call("rehearse", progress_every=0)["cards"]
    comparison = client.call("compare", cards=cards, progress_every=0)
    assert comparison == client.call("compare", cards=[], progress_every=0)
    assert comparison["status"] == "finished"
    for entry in comparison["ranking"]:
        outcome = client.call("rehearse", closed=[entry["lane"]], progress_every=0)["outcome"]
        assert (outcome["stranded"], outcome["minutes"]) == (entry["stranded"], entry["minutes"])


def test_a_rehearsal_can_be_canceled_between_its_notices():
    client = Client()
    client.call("load", **random_grid(40, 25, 100, 3, 50_000, 20))
    client.send(1, "rehearse", progress_every=1440)
    client.read_until(lambda message: message["method"] == "progress")
    assert client.call("cancel", id=1) == {"was_running": True}
    assert client.result(1)["outcome"]["reason"] == "canceled"


if __name__ == "__main__":
    with running_server():
        run_tests(globals())
