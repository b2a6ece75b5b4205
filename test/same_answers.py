#!/usr/bin/env python3
"""Checks that the built program prints just what the plain one did, on tables of full size."""
import hashlib

from helpers import run
from loads import LOADS

# These are digests of the reports that the program printed before it was tuned.
EXPECTED = {
    "pilots": "d579c545305a9d6c",
    "grown": "ac89903b92565b1c",
    "national": "8673ff68f235194c",
    "tiny": "e762f57398f8abd1",
    "wide": "c228526e0f0b2647",
    "noisy": "966bf3ce3d0f83d2",
    "noisy, unobserved": "8dff3a9c4dc6646f",
    "sparse": "27f86bce055cdb93",
    "noiseless": "497b22aa74e1d58d",
    "quoted": "c6b4334563e33c14",
    "listed": "b0bf1f5f202b53c6",
}

for name, (make_tables, options) in LOADS.items():
    digest = hashlib.sha256()
    for text in make_tables():
        digest.update(run(text, *options).encode())

    assert digest.hexdigest()[:16] == EXPECTED[name], f"the report for {name} has changed"
