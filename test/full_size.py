#!/usr/bin/env python3
"""Runs the built program on large tables, and checks the printed sentences against the table."""
import random
import re
import subprocess
from collections import Counter
from fractions import Fraction

from helpers import UNOBSERVED, parse_clause, run, table_of


def covers(pattern, row):
    return all(row[condition] == answer for condition, answer in pattern.items())


def check_contradictions(report, towns):
    groups = {}
    for name, row, worked in towns:
        groups.setdefault(row, {True: [], False: []})[worked].append(name)

    expected = [
        (dict(enumerate(row)), ", ".join(group[True]), ", ".join(group[False]))
        for row, group in groups.items()
        if group[True] and group[False]
    ]
    shown = re.findall(r"- Outcomes differ (.*)\n  Worked in: (.*)\n  Failed in: (.*)", report)
    assert [(parse_clause(clause), good, bad) for clause, good, bad in shown] == expected


def check_assumptions(report, number, pattern, observed, width):
    """Returns how many unobserved rows the combination covers, once they're all found listed."""
    inside = [row for row in observed if covers(pattern, row)]
    section = re.search(rf"Combination {number} assumes.*\n((?:- .*\n)+)", report)
    gaps = [pattern | parse_clause(line) for line in section[1].splitlines()] if section else []
    for index, gap in enumerate(gaps):
        assert not any(covers(gap, row) for row in inside)
        for earlier in gaps[:index]:
            assert any(earlier.get(condition) == (not answer) for condition, answer in gap.items())

    assumed = 2 ** (width - len(pattern)) - len(inside)
    assert sum(2 ** (width - len(gap)) for gap in gaps) == assumed
    return assumed


def combinations_in(report, observed, width, options):
    """Checks each combination's assumptions, and returns its pattern and the lines under it."""
    combinations = []
    shown = re.findall(r"(?m)^(\d+)\. The program worked (.*)\n((?:   .*\n)*)", report)
    for number, clause, details in shown:
        pattern = parse_clause(clause)
        assumed = check_assumptions(report, number, pattern, observed, width)
        assert assumed == 0 or UNOBSERVED in options
        assert (f"Assumes success in {assumed:,} pattern" in details) == (assumed > 0)
        combinations.append((pattern, details))

    return combinations


def check(towns, width, options):
    report = run(table_of(towns, width), *options)
    observed = {row for _, row, _ in towns}
    failures = {row for _, row, worked in towns if not worked}
    explained = set()
    for pattern, details in combinations_in(report, observed, width, options):
        names = re.match(r"   Supported by .*?: (.*)\n", details)[1]
        supporters = [(name, row) for name, row, _ in towns if covers(pattern, row)]
        assert names == ", ".join(name for name, _ in supporters)
        explained.update(row for _, row in supporters)

    assert explained == observed - failures
    check_contradictions(report, towns)


def share(part, whole):
    return f"{100 * part // whole}% ({part:,} of {whole:,})"


def fit(covered, towns):
    good, all_good = (sum(worked for _, _, worked in some) for some in [covered, towns])
    return f"Consistency {share(good, len(covered))}, coverage {share(good, all_good)}"


def names_after(label, text):
    line = re.search(rf"(?m)^ *{label}: (.*)", text)
    return line[1].split(", ") if line else []


def check_truth_table(report, towns, consistency, min_towns):
    """Returns the class of each observed row, once the truth table is found to agree."""
    groups, classes, lines = {}, {}, []
    for name, row, worked in towns:
        groups.setdefault(row, {})[name] = worked

    for row, group in groups.items():
        good = sum(group.values())
        exact = Fraction(good, len(group))
        if exact < Fraction(consistency, 100):
            classes[row] = "failure"
        else:
            classes[row] = "too rare" if len(group) < min_towns else "success"

        line = (classes[row], share(good, len(group)), dict(enumerate(row)), ", ".join(group))
        lines.append((-exact, -len(group), len(lines), line))

    shown = re.findall(r"- (.*?), (\d+% .*?), (where .*): (.*)", report.split("TRUTH TABLE\n")[1])
    assert [(*line[:2], parse_clause(line[2]), line[3]) for line in shown] == [
        line for *_, line in sorted(lines)
    ]
    return classes


def check_with_cutoffs(towns, width, consistency, min_towns, options):
    cutoffs = ["--consistency", str(consistency), "--min-towns", str(min_towns)]
    report = run(table_of(towns, width), *cutoffs, "--truth-table", *options)
    classes = check_truth_table(report, towns, consistency, min_towns)
    allowed = {"success", "too rare"} if UNOBSERVED in options else {"success"}
    explained, supporters = set(), Counter()
    combinations = combinations_in(report, classes, width, options)
    assert combinations
    for pattern, details in combinations:
        rows = {row for row in classes if covers(pattern, row)}
        assert {classes[row] for row in rows} <= allowed
        explained |= rows

        covered = [town for town in towns if town[1] in rows]
        good = [name for name, _, worked in covered if worked]
        assert 100 * len(good) >= consistency * len(covered)
        assert details.startswith(f"   {fit(covered, towns)}\n")
        assert names_after(f"Supported by {len(good):,} towns?", details) == good
        assert names_after("Failed in", details) == [name for name, _, ok in covered if not ok]
        rare = [name for name, row, _ in covered if classes[row] == "too rare"]
        assert names_after("Too rare to class", details) == rare
        supporters.update(good)

    assert explained >= {row for row in classes if classes[row] == "success"}
    covered = [town for town in towns if town[1] in explained]
    bad = len(covered) - len(supporters)
    assert f"covers {len(supporters):,} town" in report
    assert f"and {f'{bad:,}' if bad else 'none'} where it failed.\n{fit(covered, towns)}\n" in report

    unexplained = names_after("Worked in", report.split("UNEXPLAINED\n")[1])
    assert unexplained == [name for name, _, worked in towns if worked and name not in supporters]
    check_contradictions(report, towns)
    for clause, shown in re.findall(r"- Outcomes differ (.*)\n.*\n.*\n(.*)", report):
        row = tuple(answer for _, answer in sorted(parse_clause(clause).items()))
        assert shown == f"  Classed as: {classes[row]}"


rng = random.Random(1)
for town_count, width in [(60, 4), (60, 6), (60, 8), (60, 12), (60, 24), (60, 64), (2000, 11)]:
    towns = [
        (f"t{i}", tuple(rng.random() < 0.5 for _ in range(width)), rng.random() < 0.5)
        for i in range(town_count)
    ]
    for options in [[], [UNOBSERVED]]:
        print(f"{town_count} towns, {width} conditions", *options, flush=True)
        check(towns, width, options)

# The towns share a few patterns, so that even a wide table has some in each class.
for town_count, width, pattern_count, consistency, min_towns in [
    (60, 5, 20, 66, 2),
    (60, 64, 20, 75, 3),
    (3000, 10, 800, 60, 4),
    (40_000, 5, 32, 70, 1000),
]:
    rows = [tuple(rng.random() < 0.5 for _ in range(width)) for _ in range(pattern_count)]
    towns = [(f"t{i}", rng.choice(rows), rng.random() < 0.7) for i in range(town_count)]
    for options in [[], [UNOBSERVED]]:
        print(f"{town_count} towns, {width} conditions, with cut-offs", *options, flush=True)
        check_with_cutoffs(towns, width, consistency, min_towns, options)

# The cores read a table this long in several chunks, and none may pass over a mistake.
towns = [(f"t{i}", (i % 2, i % 3 == 0, 0, 1), i % 5 == 0) for i in range(40_000)]
check(towns, 4, [])
for at in [0, 20_000, 39_999]:
    try:
        run(table_of([*towns[:at], ("unclear", (1, 0, "maybe", 1), 1), *towns[at + 1 :]], 4))
    except subprocess.CalledProcessError as refusal:
        assert (refusal.returncode, refusal.stdout) == (1, b"")
        assert f'line {at + 2}: "c2" must be yes or no' in refusal.stderr.decode()
    else:
        raise AssertionError(f"an unclear answer in row {at} was accepted")
