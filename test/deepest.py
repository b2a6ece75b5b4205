#!/usr/bin/env python3
"""Takes each stage as deep as a table can, on tables whose answers are known by construction.

A stage may recurse once for each condition, but not for each town or combination, since those have
no limit.
"""
import random
import re

from helpers import UNOBSERVED, run, table_of


def choose(width, successes, failures, *options):
    """Returns each combination's length, and whether the report calls them the smallest set."""
    towns = (
        (f"t{row}", [row >> i & 1 for i in range(width)], worked)
        for worked, rows in [(1, successes), (0, failures)]
        for row in rows
    )
    report = run(table_of(towns, width), *options)
    clauses = re.findall(r"(?m)^\d+\. (.*)", report)
    return sorted(clause.count('"c') for clause in clauses), "No smaller set" in report


rng = random.Random(1)

# Merging drops every condition, one at a time.
assert choose(17, range(1 << 17), []) == ([0], True)

for width in range(1, 65):
    success = rng.getrandbits(width)
    neighbors = [success ^ 1 << i for i in range(width)]

    # Merging around a success keeps every condition, one at a time.
    assert choose(width, [success], neighbors, UNOBSERVED) == ([width], True)

    # The assumptions are split on every condition.
    assert choose(width, [success, *neighbors], [], UNOBSERVED) == ([0], True)

# Each lone row has an even number of conditions, so no two merge, and each needs a combination.
# Three combinations cover the ring, but the greedy choice takes four. The search only comes to it
# once it has chosen all the others.
ring = [0b11 << 20 | row << 17 for row in [0b000, 0b001, 0b010, 0b101, 0b110, 0b111]]
for count in [0, 1, 250, 251, 5000, 70_000]:
    lone = [row << 1 | row.bit_count() % 2 for row in rng.sample(range(1 << 19), count)]
    assert choose(22, lone + ring, [], "--effort", "0") == ([21] * 4 + [22] * count, False)
    assert choose(22, lone + ring, [], "--effort", "20000") == ([21] * 3 + [22] * count, True)
