#!/usr/bin/env python3
"""Runs a search to its end on a table whose smallest set has tens of thousands of combinations."""
import os
import re
import subprocess

LONE_COUNT = 70_000
WIDTH = 22

# Each of these has an even number of conditions, so no two merge, and each needs a combination.
lone = [row << 1 | row.bit_count() % 2 for row in range(LONE_COUNT)]

# Three combinations cover this ring, but the greedy choice takes four. The search only comes to it
# once it has chosen all the others.
ring = [0b11 << 20 | row << 17 for row in [0b000, 0b001, 0b010, 0b101, 0b110, 0b111]]

lines = [["town", *(f"c{i}" for i in range(WIDTH)), "worked"]]
lines += [[f"t{row}", *(str(row >> i & 1) for i in range(WIDTH)), "1"] for row in lone + ring]
table = "".join(",".join(line) + "\n" for line in lines)


def choose(effort):
    """Returns the number of combinations, and whether the report calls them the smallest set."""
    command = [os.environ["PROGRAM"], "-", "--effort", str(effort)]
    run = subprocess.run(command, input=table, text=True, capture_output=True)
    assert run.returncode == 0, run.stderr
    return len(re.findall(r"(?m)^\d+\. ", run.stdout)), "No smaller set" in run.stdout


assert choose(200) == (LONE_COUNT + 4, False)
assert choose(20_000) == (LONE_COUNT + 3, True)
