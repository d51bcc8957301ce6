#!/usr/bin/env python3
"""Learns a year of reports whose wording never changes, with the built program."""
from pathlib import Path

from offices import agree, make_offices, run

SAMPLES = Path(__file__).resolve().parent.parent / "samples"


def size_of_day_200(name, heading, wording, earlier=None):
    """The bytes in that day's packet, after two chances to propose from the year's reports."""
    ship, shore = make_offices(name)
    days = {day: Path(name, f"day{day}.txt") for day in range(1, 366)}
    for day, path in days.items():
        path.write_text(f"{heading} {day}\n{wording}")

    for reports in ([[earlier]] if earlier else []) + [days.values()] * 2:
        assert agree(ship, shore, *reports) >= 1, name

    run(ship, "encode", days[200])
    run(shore, "receive", ship / "outbox/report-1.pkt")
    assert (shore / "inbox/report-1.txt").read_bytes() == days[200].read_bytes(), name
    return (ship / "outbox/report-1.pkt").stat().st_size


stock = "".join(f"{f'{kind} {item}':<24}stock is sufficient for the voyage\n"
                for kind in ("Fresh", "Frozen", "Dried", "Tinned", "Organic")
                for item in ("apricots", "beef", "cod", "dates", "figs", "lentils", "peas", "tomatoes"))
sizes = [size_of_day_200("stock", "DAILY SUPPLY REPORT", stock),
         size_of_day_200("licence", "Day", (SAMPLES / "bsd.txt").read_text(), SAMPLES / "gpl-3.txt")]
assert max(sizes) <= 50, sizes
