#!/usr/bin/env python3
"""Times the built program on padded reports, against ordinary ones of the same size."""
import os
import random
import resource
import subprocess
from pathlib import Path

SIZE = 300_000
MAX_SLOWDOWN = 60  # A ratio of processor times, so that a slow or busy machine doesn't matter.

rng = random.Random(1)
WORDS = [f"{rng.getrandbits(32):x}" for _ in range(2000)]


def run(*arguments):
    subprocess.run([os.environ["PROGRAM"], *arguments], stdout=subprocess.DEVNULL, check=True)


def seconds_to_study(name, next_row):
    text = ""
    while len(text) < SIZE:
        text += next_row()

    Path(f"{name}.txt").write_text(text)
    run(name, "init", "--name", "aurora", "--peer", "bergen")
    before = resource.getrusage(resource.RUSAGE_CHILDREN).ru_utime
    run(name, "propose", f"{name}.txt")
    return resource.getrusage(resource.RUSAGE_CHILDREN).ru_utime - before


ordinary = seconds_to_study("ordinary", lambda: " ".join(rng.choices(WORDS, k=9)) + "\n")
padded = seconds_to_study("padded", lambda: rng.choice(WORDS) + " " * rng.randrange(1, 500))
print(f"ordinary {ordinary:.2f} s, padded {padded:.2f} s")
assert padded < MAX_SLOWDOWN * ordinary
