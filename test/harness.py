"""What the scripts here share: the stand-in services, the input files and runs of the built program.

Each script starts in an empty folder, with the program's path in PROGRAM.
"""
import csv
import json
import os
import subprocess
import sys
import time
from contextlib import contextmanager
from pathlib import Path

sys.path.insert(0, str(Path(__file__).resolve().parent.parent / "example"))
from services import Services

PROGRAM = os.environ["PROGRAM"]


def use_services(payments, messages):
    for name, service in [("PAYMENTS", payments), ("MESSAGES", messages)]:
        os.environ[f"{name}_URL"] = f"http://127.0.0.1:{service.server_port}"
        os.environ[f"{name}_TOKEN"] = "placeholder"


def start_services(on_letter):
    """Starts one server that stands in for both services."""
    services = Services(int(os.environ["PORT"]), on_letter)
    use_services(services, services)
    return services


def donation(gift, cents=1):
    return {"id": gift, "donor": "ann@example.org", "cents": cents, "given_at": "2027-03-01T20:00:00Z"}


def write_appeal(sponsors, lines):
    Path("sponsors.json").write_text(json.dumps(sponsors))
    Path("feed").write_text("".join(json.dumps(line) + "\n" for line in lines))


def deadline_in(seconds):
    return time.monotonic() + seconds


@contextmanager
def running_worker(options):
    """Runs the worker on the whole feed until the block ends. It adds its totals to a file."""
    with open("feed") as feed, open("totals", "a") as totals:
        command = [PROGRAM, "run", "sponsors.json", "appeal", *options]
        worker = subprocess.Popen(command, stdin=feed, stdout=totals)
    try:
        yield worker
    finally:
        worker.kill()
        worker.wait()


def run_to_end(options, deadline):
    with running_worker(options) as worker:
        assert worker.wait(deadline - time.monotonic()) == 0


def run_and_kill(options, deadline, when, poll_seconds=0.01):
    """Kills the worker as soon as `when` returns true. It mustn't have ended by itself."""
    with running_worker(options) as worker:
        while not when():
            assert worker.poll() is None and time.monotonic() < deadline
            time.sleep(poll_seconds)


def read_totals():
    return [json.loads(line) for line in Path("totals").read_text().splitlines()]


def read_table(command):
    """Returns the rows that `report` or `pledges` prints."""
    run = subprocess.run([PROGRAM, command, "appeal"], check=True, capture_output=True, text=True)
    return list(csv.DictReader(run.stdout.splitlines()))
