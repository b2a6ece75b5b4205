#!/usr/bin/env python3
"""Times a build on the loads in test/loads.py: slow/time_loads.py PROGRAM [LOAD...]"""
import os
import pathlib
import statistics
import subprocess
import sys
import tempfile
import time

sys.path.insert(0, str(pathlib.Path(__file__).parent.parent / "test"))
from loads import LOADS


def seconds(commands):
    start = time.perf_counter()
    for command in commands:
        subprocess.run(command, stdout=subprocess.DEVNULL, check=True)

    return time.perf_counter() - start


def peak_megabytes(command):
    run = subprocess.run(
        ["time", "-f", "%M", *command], stdout=subprocess.DEVNULL, stderr=subprocess.PIPE, check=True
    )
    return int(run.stderr) / 1024


program = sys.argv[1] if len(sys.argv) > 1 else os.environ["PROGRAM"]
for name in sys.argv[2:] or LOADS:
    make_tables, options = LOADS[name]
    with tempfile.TemporaryDirectory() as folder:
        commands = []
        for index, text in enumerate(make_tables()):
            path = pathlib.Path(folder, f"{index}.csv")
            path.write_bytes(text.encode())
            commands.append([program, path, *options])

        times = []
        while sum(times) < 1:
            times.append(seconds(commands))

        peak = max(map(peak_megabytes, commands))
        print(f"{name:18}{statistics.median(times) * 1000:9.1f} ms{peak:7.1f} MB", flush=True)
