#!/usr/bin/env python3
"""Plans and replays many large towns, one at a time, and prints the slowest.

    stet build && PROGRAM=tmp/main PORT=9000 slow/towns.py
"""
import pathlib
import statistics
import sys

sys.path.insert(0, str(pathlib.Path(__file__).resolve().parent.parent / "test"))
from support.plans import plan
from support.server import running_server
from support.towns import draw_long_town, draw_tight_town


def time_towns(draw, count):
    times = [(plan(draw(seed), progress_every=0).seconds, seed) for seed in range(count)]
    times.sort(reverse=True)
    for seconds, seed in times[:5]:
        print(f"{draw.__name__}({seed}): {seconds:.1f} s")
    print(f"median of {count}: {statistics.median(seconds for seconds, _ in times):.1f} s", flush=True)
    assert times[0][0] < 30


with running_server():
    time_towns(draw_tight_town, 200)
    time_towns(draw_long_town, 10)
