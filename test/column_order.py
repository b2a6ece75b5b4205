#!/usr/bin/env python3
"""Checks that a large table is about as quick in any order of its columns.

It compares processor time, which other scripts that run beside this one hardly affect.
"""
import hashlib
import os
import random
import resource
import subprocess

MOST_TIMES_SLOWER = 4


def draw_columns(rng, sites, shares):
    """Returns a column for each share, with that share of its answers yes, all independent."""
    columns = []
    for share in shares:
        if share == 0.5:
            columns.append(f"{rng.getrandbits(sites):0{sites}b}".encode())
        else:
            usual, unusual = b"01" if share < 0.5 else b"10"
            column = bytearray([usual]) * sites
            for site in rng.sample(range(sites), round(sites * min(share, 1 - share))):
                column[site] = unusual
            columns.append(column)

    return columns


def write_table(columns, order):
    """The last column is the outcome, and `order` has the positions of the others."""
    width = 2 * len(columns)
    rows = bytearray(b"," * (width - 1) + b"\n") * len(columns[0])
    for at, column in enumerate([*order, -1]):
        rows[2 * at :: width] = columns[column]

    with open("sites.csv", "wb") as file:
        file.write(",".join(["town", *(f"c{column}" for column in order), "worked\n"]).encode())
        file.writelines(b"T%d,%b" % line for line in enumerate(rows.splitlines(keepends=True)))


def run(columns, order, most_seconds=600):
    """Returns a digest of the report, and the seconds of processor time that it took."""
    write_table(columns, order)
    limit = int(most_seconds) + 1
    with subprocess.Popen(
        [os.environ["PROGRAM"], "sites.csv"],
        stdout=subprocess.PIPE,
        preexec_fn=lambda: resource.setrlimit(resource.RLIMIT_CPU, (limit, limit)),
    ) as program:
        digest = hashlib.file_digest(program.stdout, "sha256").hexdigest()[:16]
        _, status, usage = os.wait4(program.pid, 0)

    seconds = usage.ru_utime + usage.ru_stime
    print(f"{seconds:.1f} s, {digest}", flush=True)
    assert seconds < most_seconds, f"the order {order} took over {most_seconds:.1f} s"
    assert status == 0
    return digest, seconds


def alternating(width):
    return [column for first in range(width // 2) for column in (first, first + width // 2)]


# The digests are of the reports that the program printed when one order took minutes.
million = draw_columns(random.Random(1), 1_000_000, [0.002] * 25 + [0.5] * 25 + [0.9])
digest, seconds = run(million, alternating(50))
assert digest == "a4b4e94486da3806"
digest, _ = run(million, list(range(50)), MOST_TIMES_SLOWER * seconds)
assert digest == "79f9e3b2e03f56f9"

# Conditions that say little about a site, in a block at any place or scattered. They may be in just
# one site, nearly universal, or rare.
rng = random.Random(2)
SITES = 300_000
for width, share in [(64, 1 / SITES), (60, 0.999), (40, 0.003)]:
    half = width // 2
    columns = draw_columns(rng, SITES, [share] * half + [0.5] * half + [0.9])
    _, seconds = run(columns, alternating(width))
    starts = [0, half, rng.randrange(1, half), rng.randrange(half + 1, width)]
    orders = [[(start + at) % width for at in range(width)] for start in starts]
    for order in [*orders, rng.sample(range(width), width)]:
        run(columns, order, MOST_TIMES_SLOWER * seconds)
