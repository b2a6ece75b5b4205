#!/usr/bin/env python3
"""Checks that --max-names changes only the lists that it should, on tables of full size."""
import re

from helpers import UNOBSERVED, run
from loads import LOADS

LIST = r"(   Supported by .*?: |   Under no other combination: |- (?:success|failure|too rare), .*: )(.*)"


def check_line(whole, short, max_names):
    """Returns whether the line was shortened, once it's found to be right."""
    parts = re.fullmatch(LIST, whole)
    names = parts[2].split(", ") if parts else []
    if len(names) <= max_names:
        assert short == whole
        return False

    label, named, more = re.fullmatch(r"(.*: )(.*), and (\d{1,3}(?:,\d{3})*) more", short).groups()
    assert (label, named.split(", ")) == (parts[1], names[:max_names])
    assert max_names + int(more.replace(",", "")) == len(names)
    return True


CUTOFFS = ["--consistency", "60", "--min-towns", "3", UNOBSERVED]

for load, max_names, options in [
    ("national", 2, []),
    ("noiseless", 5, []),
    ("noisy", 1, ["--list-merged"]),
    ("noisy", 1, CUTOFFS),
]:
    print(load, max_names, *options, flush=True)
    make_tables, _ = LOADS[load]
    [table] = make_tables()
    whole = run(table, "--truth-table", *options).splitlines()
    short = run(table, "--truth-table", *options, "--max-names", str(max_names)).splitlines()
    assert len(short) == len(whole)
    assert sum(check_line(*lines, max_names) for lines in zip(whole, short)) > 0
