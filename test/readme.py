#!/usr/bin/env python3
"""Runs the examples in README.md in order, and checks the output that it shows for them."""
import re
import subprocess
from pathlib import Path

README = Path(__file__).resolve().parent.parent / "README.md"
PRELUDE = 'phrasebook() { "$PROGRAM" "$@"; }\n'

examples = re.findall(r"```sh\n(.*?)```\n(?:```text\n(.*?)```)?", README.read_text(), re.DOTALL)
assert examples
for commands, shown in examples:
    printed = subprocess.check_output(["sh", "-ec", PRELUDE + commands], text=True)
    assert not shown or printed == shown, (commands, printed)
