#!/usr/bin/env python3
"""Runs the examples in README.md on the built server."""
import json
import subprocess
import textwrap

from support.server import PORT, PROJECT, example, replies_to, run_tests, running_server
from support.towns import describe


def is_shown(text):
    return "\n\n" + textwrap.indent(text, "    ") + "\n" in (PROJECT / "README.md").read_text()


def rank(town):
    command = ["python3", PROJECT / "examples/rank.py", "127.0.0.1", str(PORT)]
    return subprocess.run(command, input=json.dumps(town), capture_output=True, text=True)


def test_the_ranking_is_as_shown():
    command = "python3 examples/rank.py 127.0.0.1 9000 < examples/hillside.json\n"
    printed = subprocess.check_output(command.replace("9000", str(PORT)), shell=True, cwd=PROJECT, text=True)
    assert is_shown(example("hillside.json").decode()) and is_shown(command) and is_shown(printed), printed


def test_the_ranking_names_the_closures_that_were_cut_short():
    lanes = [("wide", "a", "s", 1, 2000), ("narrow", "a", "s", 1, 1)]
    printed = rank(describe([("a", 2000)], [("s", 2000)], lanes)).stdout
    assert printed.endswith("narrow\nThese didn't finish, and may be worse than rank 1: wide\n"), printed


def test_the_ranking_says_why_a_neighborhood_was_refused():
    refused = rank(describe([("a", 1)], [("a", 1)], []))
    assert (refused.returncode, refused.stdout, refused.stderr) == (1, "", "two places are named 'a'\n")


def minutes_of_both_rehearsals(name):
    results = {reply["id"]: reply["result"] for reply in replies_to(example(name))}
    return [results[id]["outcome"]["minutes"] for id in [2, 3]]


def test_the_example_of_cards():
    assert minutes_of_both_rehearsals("cards.jsonl") == [14, 9]


def test_the_example_of_a_backup():
    assert minutes_of_both_rehearsals("backup.jsonl") == [16, 14]


if __name__ == "__main__":
    with running_server():
        run_tests(globals())
