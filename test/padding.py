#!/usr/bin/env python3
"""Times the built program on padded reports, against ordinary ones of the same size.

Padding is the hardest text to search, since hundreds of phrases can match at every position.
"""
import random
from pathlib import Path

from offices import agree, make_offices, run, seconds_to

SIZE = 300_000
MAX_SLOWDOWN = 45  # A ratio of processor times, so that a slow or busy machine doesn't matter.

rng = random.Random(1)
WORDS = [b"%x" % rng.getrandbits(32) for _ in range(2000)]


def learn_and_send(name, next_row):
    text = b""
    while len(text) < SIZE:
        text += next_row()

    report = Path(f"{name}.txt")
    report.write_bytes(text)
    ship, shore = make_offices(name)
    agree(ship, shore, report)
    run(ship, "encode", report)
    run(shore, "receive", ship / "outbox/report-1.pkt")
    assert (shore / "inbox/report-1.txt").read_bytes() == text, name


ordinary = seconds_to(learn_and_send, "ordinary", lambda: b" ".join(rng.choices(WORDS, k=9)) + b"\n")

# Each filler, and the most times that a row repeats it.
FILLERS = {"spaces": (b" ", 500), "zeros": (b"\0", 2000), "ones": (b"\xff", 300),
           "leaders": (b". ", 200), "rules": ("─".encode(), 200)}
slowdowns = {}
for name, (filler, most) in FILLERS.items():
    seconds = seconds_to(
        learn_and_send, name, lambda: rng.choice(WORDS) + filler * rng.randint(1, most))
    slowdowns[name] = round(seconds / ordinary)

assert max(slowdowns.values()) <= MAX_SLOWDOWN, slowdowns
