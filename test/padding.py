#!/usr/bin/env python3
"""Times the built program on padded reports, against ordinary ones of the same size.

Padding is the hardest text to search, since hundreds of phrases can match at every position.
"""
import os
import random
import resource
import subprocess
from pathlib import Path

SIZE = 300_000
MAX_SLOWDOWN = 45  # A ratio of processor times, so that a slow or busy machine doesn't matter.

rng = random.Random(1)
WORDS = [b"%x" % rng.getrandbits(32) for _ in range(2000)]


def run(*arguments):
    subprocess.run([os.environ["PROGRAM"], *arguments], stdout=subprocess.DEVNULL, check=True)


def seconds_to_learn_and_send(name, next_row):
    text = b""
    while len(text) < SIZE:
        text += next_row()

    ship, shore, report = f"{name}/ship", f"{name}/shore", Path(f"{name}.txt")
    report.write_bytes(text)
    before = resource.getrusage(resource.RUSAGE_CHILDREN).ru_utime
    run(ship, "init", "--name", "aurora", "--peer", "bergen")
    run(shore, "init", "--name", "bergen", "--peer", "aurora")
    run(ship, "propose", report)
    for proposal in Path(ship).glob("outbox/proposal-1.pkt"):
        run(shore, "receive", proposal)
        run(ship, "receive", f"{shore}/outbox/ack-1.pkt")

    run(ship, "encode", report)
    run(shore, "receive", f"{ship}/outbox/report-1.pkt")
    assert Path(f"{shore}/inbox/report-1.txt").read_bytes() == text, name
    return resource.getrusage(resource.RUSAGE_CHILDREN).ru_utime - before


ordinary = seconds_to_learn_and_send("ordinary", lambda: b" ".join(rng.choices(WORDS, k=9)) + b"\n")

# Each filler, and the most times that a row repeats it.
FILLERS = {"spaces": (b" ", 500), "zeros": (b"\0", 2000), "ones": (b"\xff", 300),
           "leaders": (b". ", 200), "rules": ("─".encode(), 200)}
slowdowns = {}
for name, (filler, most) in FILLERS.items():
    seconds = seconds_to_learn_and_send(
        name, lambda: rng.choice(WORDS) + filler * rng.randint(1, most))
    slowdowns[name] = round(seconds / ordinary)

assert max(slowdowns.values()) <= MAX_SLOWDOWN, slowdowns
