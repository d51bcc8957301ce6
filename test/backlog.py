#!/usr/bin/env python3
"""Recovers a long backlog with the built program, and checks the space and bytes that it takes."""
import random
import shutil
from pathlib import Path

from offices import make_offices, run

COUNT = 1100

rng = random.Random(1)


def packets(serials):
    return [Path(f"ship/outbox/report-{serial}.pkt") for serial in serials]


def ask(number, count):
    """Carries a query and its receipt, and returns what the three commands printed."""
    query, receipt = Path(f"ship/outbox/query-{number}.pkt"), Path(f"shore/outbox/receipt-{number}.pkt")
    printed = run("ship", "query") + run("shore", "receive", query) + run("ship", "receive", receipt)
    assert query.stat().st_size + receipt.stat().st_size <= 40 + 14 * count
    return printed.decode().splitlines()


make_offices()
texts = {serial: rng.randbytes(5_000_000 if serial == 1 else 500) for serial in range(1, COUNT + 1)}
for text in texts.values():
    run("ship", "encode", "-", stdin=text)

# Every command reads the state, so the reports themselves mustn't be in it.
assert Path("ship/state").stat().st_size < 50 * COUNT

lost = [1, *range(1002, COUNT + 1)]
originals = [packet.read_bytes() for packet in packets(lost)]
run("shore", "receive", *packets(range(2, 1002)))
shutil.rmtree("ship/outbox")
assert ask(1, COUNT) == ["query 1 asks about 1,100 reports: send outbox/query-1.pkt",
                         "query 1, 1,000 of 1,100 arrived: send outbox/receipt-1.pkt",
                         "receipt 1: 1,000 newly confirmed, 100 missing"]
for office in ("ship", "shore"):
    assert b"\nMissing: 1, 1002-1100\n" in run(office, "status")

assert run("ship", "repeat").endswith(b"report 1100 again, 514 bytes: send outbox/report-1100.pkt\n")
assert [packet.read_bytes() for packet in packets(lost)] == originals
run("shore", "receive", *packets(lost))
assert all(Path(f"shore/inbox/report-{serial}.txt").read_bytes() == texts[serial] for serial in texts)

assert ask(2, len(lost))[2] == "receipt 2: 100 newly confirmed, 0 missing"
shutil.rmtree("ship/outbox")
assert sum(path.stat().st_size for path in Path("ship").rglob("*") if path.is_file()) < 500
