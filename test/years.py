#!/usr/bin/env python3
"""Learns from five years of daily reports, and then sends new ones with the built program."""
import random
import shutil
from pathlib import Path

from offices import agree, make_offices, run

rng = random.Random(1)
ITEMS = [f"{kind} {item}" for kind in ("Fresh", "Frozen", "Dried", "Tinned", "Organic")
         for item in ("apricots", "beef", "cod", "dates", "figs", "lentils", "peas", "tomatoes")]
ADVICE = ["resupply is requested at the next port", "stock is sufficient for the voyage"]


def report(day):
    rows = [f"{item:<24}{rng.randrange(9000):>6} kg remaining; {rng.choice(ADVICE)}\n"
            for item in rng.sample(ITEMS, 25)]
    return f"DAILY SUPPLY REPORT {day}\n{'-' * 60}\n{''.join(rows)}".encode()


past = [Path(f"day{day}") for day in range(5 * 365)]
for day, path in enumerate(past):
    path.write_bytes(report(day))

ship, shore = make_offices()
assert agree(ship, shore, *past) == 1

# Each text, and the most bytes that its packet may take.
usual = report(9000)
long = b"".join(report(day) for day in range(10_000))
noise = rng.randbytes(1_000_000)
cases = [(usual, len(usual) // 8), (long, len(long) // 8), (noise, len(noise) + 20), (b"", 11)]
for serial, (text, limit) in enumerate(cases, 1):
    run("ship", "encode", "-", stdin=text)
    packet = Path(f"ship/outbox/report-{serial}.pkt")
    assert packet.stat().st_size <= limit, (serial, packet.stat().st_size, limit)
    run("shore", "receive", packet)
    assert Path(f"shore/inbox/report-{serial}.txt").read_bytes() == text, serial

# The ship's first section and the shore's second describe the same traffic.
sent = run("ship", "status").split(b"\n\n")[0].splitlines()[1:]
received = run("shore", "status").split(b"\n\n")[1].splitlines()[1:]
assert sent.pop(1) == b"Unconfirmed: 1-4"
assert sent == received and len(sent) > len(ITEMS)

# The reports fall back on edition 0 for a shore that has no other, and then go in edition 1 again.
originals = [Path(f"ship/outbox/report-{serial}.pkt").read_bytes() for serial in range(1, 5)]
run("shore2", "init", "--name", "bergen", "--peer", "aurora")
run("ship", "repeat", "--edition", 0, 1, 2, 3, 4)
run("shore2", "receive", *(f"ship/outbox/report-{serial}-2.pkt" for serial in range(1, 5)))
shutil.rmtree("ship/outbox")
run("ship", "repeat", "--edition", 1, 1, 2, 3, 4)
for serial, (text, _) in enumerate(cases, 1):
    assert Path(f"shore2/inbox/report-{serial}.txt").read_bytes() == text, serial
    assert Path(f"ship/outbox/report-{serial}.pkt").read_bytes() == originals[serial - 1], serial
