"""Runs the built program, $PROGRAM, for the scripts beside this file."""
import os
import subprocess
import time


def check(title, rows, expected, timeout=120, options=()):
    """Writes the rows as a log, and expects the program to print each of the `expected` lines."""
    with open("log.csv", "w") as log:
        log.write("time,leg,event,name,other_leg\n")
        for second, *cells in rows:
            stamp = time.strftime("%Y-%m-%dT%H:%M:%SZ", time.gmtime(1_800_000_000 + second))
            log.write(",".join([stamp] + (cells + ["", ""])[:4]) + "\n")

    started = time.monotonic()
    run = subprocess.run(
        [os.environ["PROGRAM"], "log.csv", *options],
        stdout=subprocess.PIPE, check=True, timeout=timeout,
    )
    print(f"{title}: {time.monotonic() - started:.1f}s")
    printed = run.stdout.decode().splitlines()
    for line in expected:
        assert line in printed, f"{title}: expected {line!r}, and it began with {printed[:7]}"
