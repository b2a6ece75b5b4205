"""Makes the tables that the program is timed on, and some of other shapes."""
import random

from helpers import UNOBSERVED, as_csv


def table(seed, towns, width, reversed_share):
    """Returns a table whose outcome follows four combinations, apart from a few towns."""
    rng = random.Random(seed)
    rules = [
        [(condition, rng.random() < 0.5) for condition in rng.sample(range(width), rng.randint(2, 4))]
        for _ in range(4)
    ]
    lines = [["town", *(f"condition {i + 1}" for i in range(width)), "worked"]]
    for town in range(towns):
        row = [rng.random() < 0.5 for _ in range(width)]
        follows_a_rule = any(all(row[at] == answer for at, answer in rule) for rule in rules)
        row.append(follows_a_rule != (rng.random() < reversed_share))
        lines.append([f"Town {town + 1}", *("yes" if answer else "no" for answer in row)])

    return as_csv(lines)


def quoted_names(text):
    return "".join('"É{}",{}\r\n'.format(*line.split(",", 1)) for line in text.splitlines())


# Each load is a function that returns the tables to run in turn, and the options to run them with.
LOADS = {
    "pilots": (
        lambda: [table(i, 60, 12 + round(28 * i / 19), 0.05) for i in range(20)],
        [UNOBSERVED],
    ),
    "grown": (lambda: [table(100, 300, 30, 0.05)], [UNOBSERVED]),
    "national": (lambda: [table(200, 100_000, 16, 0.002)], []),
    "tiny": (lambda: [table(300, 5, 4, 0.5)], []),
    "wide": (lambda: [table(301, 60, 64, 0.5)], [UNOBSERVED]),
    "noisy": (lambda: [table(302, 2000, 11, 0.5)], []),
    "noisy, unobserved": (lambda: [table(303, 2000, 14, 0.5)], [UNOBSERVED]),
    "sparse": (lambda: [table(304, 20_000, 40, 0.5)], []),
    "noiseless": (lambda: [table(305, 30_000, 12, 0)], []),
    "quoted": (lambda: [quoted_names(table(306, 20_000, 14, 0.002))], []),
    "listed": (lambda: [table(307, 100, 26, 0.05)], [UNOBSERVED, "--list-merged"]),
}
