#!/usr/bin/env python3
"""Times the built program on readings with no separators, against the same ones with spaces.

Packed readings can be cut into phrases at any of several offsets, for about the same cost. That
makes it hard to work out what each phrase has saved.
"""
import hashlib
import random
import shutil
import string
from pathlib import Path

from offices import agree, make_offices, run, seconds_to

MAX_SLOWDOWN = 20  # A ratio of processor times, so that a slow or busy machine doesn't matter.

rng = random.Random(2)


def in_lines(readings):
    return "".join(" ".join(readings[at:at + 10]) + "\n" for at in range(0, len(readings), 10))


def slowdown(name, past, readings):
    """Learns from the past readings, and then sends the others packed, as report 1."""
    ship, shore = make_offices(name)
    report = Path(f"{name}.txt")
    report.write_text(in_lines(past))
    assert agree(ship, shore, report) == 1, name

    report.write_text(in_lines(readings))
    spaced = seconds_to(run, shutil.copytree(ship, f"{name}/spare"), "encode", report)
    report.write_text("".join(readings))
    sending = seconds_to(run, ship, "encode", report)
    receiving = seconds_to(run, shore, "receive", f"{ship}/outbox/report-1.pkt")
    assert Path(f"{shore}/inbox/report-1.txt").read_bytes() == report.read_bytes(), name
    return max(sending, receiving) / spaced


def three_digits(count):
    return [f"{rng.randrange(1000):03}" for _ in range(count)]


times = slowdown("large", three_digits(1_000_000), three_digits(3_000_000))

# The packet and the ledgers are those that a separate search without each phrase gave.
PACKET = "9089f440eb66bfa14d56bb20c32130689bc78cd2330b43b8b0f162d17c7e309d"
STATUS = "05f46722eec369abb306e155722b08ccec4844d436ea84299b9b6b702de64088"
status = run("large/ship", "status")
assert hashlib.sha256(Path("large/ship/outbox/report-1.pkt").read_bytes()).hexdigest() == PACKET
assert hashlib.sha256(status).hexdigest() == STATUS
assert run("large/shore", "status").endswith(status.split(b"Unconfirmed: 1\n")[1].split(b"\n\n")[0] + b"\n")
assert times <= MAX_SLOWDOWN, times

# Each shape's symbols, the size of a reading, and how many readings it takes to learn them all.
SHAPES = [(string.digits, 2, 20_000), (string.digits, 4, 400_000), (string.octdigits, 4, 300_000),
          (string.digits + "abcdef", 3, 300_000), ("012345", 4, 100_000), ("ACGT", 5, 100_000),
          ("01", 10, 100_000)]
too_slow = {}
for symbols, width, count in SHAPES:
    readings = ["".join(rng.choices(symbols, k=width)) for _ in range(count + 600_000 // width)]
    name = f"{width}-of-{len(symbols)}"
    times = slowdown(name, readings[:count], readings[count:])
    if times > MAX_SLOWDOWN:
        too_slow[name] = round(times)

assert not too_slow, too_slow
