#!/usr/bin/env python3
"""Runs the built program on large tables, and checks the printed sentences against the table."""
import os
import random
import re
import subprocess


def parse_clause(text):
    """Returns the answer that a clause asks for in each condition that it names."""
    return {
        int(number): state == "present"
        for names, state in re.findall(r"(.*?) (?:is|are) (present|absent)", text)
        for number in re.findall(r'"c(\d+)"', names)
    }


def covers(pattern, row):
    return all(row[condition] == answer for condition, answer in pattern.items())


def run(towns, width, options):
    lines = [["town", *(f"c{i}" for i in range(width)), "worked"]]
    lines += [[name, *map(str, row), str(worked)] for name, row, worked in towns]
    table = "".join(",".join(line) + "\n" for line in lines)
    command = [os.environ["PROGRAM"], "-", *options]
    return subprocess.run(command, input=table, text=True, capture_output=True, check=True).stdout


def check_contradictions(report, towns):
    groups = {}
    for name, row, worked in towns:
        groups.setdefault(row, {True: [], False: []})[worked].append(name)

    expected = [
        (dict(enumerate(row)), ", ".join(group[True]), ", ".join(group[False]))
        for row, group in groups.items()
        if group[True] and group[False]
    ]
    shown = re.findall(r"- Outcomes differ (.*)\n  Worked in: (.*)\n  Failed in: (.*)", report)
    assert [(parse_clause(clause), good, bad) for clause, good, bad in shown] == expected


def check_assumptions(report, number, pattern, observed, width):
    """Returns how many unobserved rows the combination covers, once they're all found listed."""
    inside = [row for row in observed if covers(pattern, row)]
    section = re.search(rf"Combination {number} assumes.*\n((?:- .*\n)+)", report)
    gaps = [pattern | parse_clause(line) for line in section[1].splitlines()] if section else []
    for index, gap in enumerate(gaps):
        assert not any(covers(gap, row) for row in inside)
        for earlier in gaps[:index]:
            assert any(earlier.get(condition) == (not answer) for condition, answer in gap.items())

    assumed = 2 ** (width - len(pattern)) - len(inside)
    assert sum(2 ** (width - len(gap)) for gap in gaps) == assumed
    return assumed


def check(towns, width, options):
    report = run(towns, width, options)
    observed = {row for _, row, _ in towns}
    failures = {row for _, row, worked in towns if not worked}
    explained = set()
    combinations = r"(?m)^(\d+)\. The program worked (.*)\n   Supported by .*?: (.*)\n((?:   .*\n)*)"
    for number, clause, names, details in re.findall(combinations, report):
        pattern = parse_clause(clause)
        supporters = [(name, row) for name, row, _ in towns if covers(pattern, row)]
        assert names == ", ".join(name for name, _ in supporters)
        explained.update(row for _, row in supporters)

        assumed = check_assumptions(report, number, pattern, observed, width)
        assert assumed == 0 or "--allow-unobserved" in options
        assert (f"Assumes success in {assumed:,} pattern" in details) == (assumed > 0)

    assert explained == observed - failures
    check_contradictions(report, towns)


rng = random.Random(1)
for town_count, width in [(60, 4), (60, 6), (60, 8), (60, 12), (60, 24), (60, 64), (2000, 11)]:
    towns = [
        (f"t{i}", tuple(rng.random() < 0.5 for _ in range(width)), rng.random() < 0.5)
        for i in range(town_count)
    ]
    for options in [[], ["--allow-unobserved"]]:
        print(f"{town_count} towns, {width} conditions", *options, flush=True)
        check(towns, width, options)

# The cores read a table this long in several chunks, and none may pass over a mistake.
towns = [(f"t{i}", (i % 2, i % 3 == 0, 0, 1), i % 5 == 0) for i in range(40_000)]
check(towns, 4, [])
for at in [0, 20_000, 39_999]:
    try:
        run([*towns[:at], ("unclear", (1, 0, "maybe", 1), 1), *towns[at + 1 :]], 4, [])
    except subprocess.CalledProcessError as refusal:
        assert (refusal.returncode, refusal.stdout) == (1, "")
        assert f'line {at + 2}: "c2" must be yes or no' in refusal.stderr
    else:
        raise AssertionError(f"an unclear answer in row {at} was accepted")
