#!/usr/bin/env python3
"""Plans and replays many large towns, one at a time, and prints the slowest.

    stet build && PROGRAM=tmp/main PORT=9000 slow/towns.py [COUNT]
"""
import pathlib
import statistics
import sys

sys.path.insert(0, str(pathlib.Path(__file__).resolve().parent.parent / "test"))
from run import running_server
from tight import draw_town, timed_plan

count = int(sys.argv[1]) if sys.argv[1:] else 200
with running_server():
    times = sorted(((timed_plan(draw_town(seed))[1], seed) for seed in range(count)), reverse=True)

for seconds, seed in times[:5]:
    print(f"town {seed}: {seconds:.1f} s")
print(f"median: {statistics.median(seconds for seconds, _ in times):.1f} s")
assert times[0][0] < 30
