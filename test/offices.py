"""What the scripts share. Each starts in an empty folder, with the built program in $PROGRAM."""
import os
import resource
import subprocess
from pathlib import Path


def run(*arguments, stdin=b""):
    """Runs a command that has to succeed, and returns what it printed."""
    command = [os.environ["PROGRAM"], *map(str, arguments)]
    return subprocess.run(command, input=stdin, stdout=subprocess.PIPE, check=True).stdout


def make_offices(folder="."):
    """Returns the folders of a new ship and a new shore."""
    ship, shore = Path(folder, "ship"), Path(folder, "shore")
    run(ship, "init", "--name", "aurora", "--peer", "bergen")
    run(shore, "init", "--name", "bergen", "--peer", "aurora")
    return ship, shore


def agree(ship, shore, *reports):
    """Proposes from these reports, and has it acknowledged. Returns how many editions there are."""
    run(ship, "propose", *reports)
    proposals = list(ship.glob("outbox/proposal-*"))
    if proposals:
        run(shore, "receive", *proposals)
        run(ship, "receive", *shore.glob("outbox/ack-*"))

    return len(proposals)


def seconds_to(action, *arguments):
    """Calls `action`, and returns the processor time that its commands took."""
    before = resource.getrusage(resource.RUSAGE_CHILDREN).ru_utime
    action(*arguments)
    return resource.getrusage(resource.RUSAGE_CHILDREN).ru_utime - before
