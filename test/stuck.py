#!/usr/bin/env python3
"""Rehearses a rush in which one payment in a hundred never ends, over real HTTP.

Every donor whose own payment has cleared has to be thanked meanwhile, though the worker is killed
partway, and told of no match that the stuck payments then change. The number of donations may be
given as an argument.
"""
import csv
import json
import os
import random
import subprocess
import sys
import time
from pathlib import Path

sys.dont_write_bytecode = True
sys.path.insert(0, str(Path(__file__).resolve().parent.parent / "example"))
from services import Services

PROGRAM = os.environ["PROGRAM"]
COUNT = int(sys.argv[1]) if len(sys.argv) > 1 else 10_000

rng = random.Random(1)
gifts = {f"g{n}": rng.randint(1, 20_000) for n in range(COUNT)}
statuses = {gift: "pending" if n % 100 == 0 else "cleared" for n, gift in enumerate(gifts)}
cleared = {gift for gift, status in statuses.items() if status == "cleared"}

# The first two run out along the way.
caps = {"Early": COUNT * 1000 + 1, "Late": COUNT * 7000 + 3, "Ample": 10**12}
sponsors = [{"name": name, "cap_cents": cap, "offers": [{}]} for name, cap in caps.items()]
Path("sponsors.json").write_text(json.dumps(sponsors))
donation = {"donor": "ann@example.org", "given_at": "2027-03-01T20:00:00Z"}
lines = [json.dumps({"id": gift, "cents": cents, **donation}) for gift, cents in gifts.items()]
Path("feed").write_text("\n".join(lines) + "\n")

letters = []
services = Services(int(os.environ["PORT"]), lambda key, letter: letters.append((key, letter)))
services.status_of = statuses.get
for service in ["PAYMENTS", "MESSAGES"]:
    os.environ[f"{service}_URL"] = os.environ["URL"]
    os.environ[f"{service}_TOKEN"] = "placeholder"


def matches_if_stuck_payments(clear):
    left = dict(caps)
    matches = {}
    for gift, cents in gifts.items():
        if clear or gift in cleared:
            matches[gift] = {name: min(cents, left[name]) for name in caps}
            left = {name: left[name] - matches[gift][name] for name in caps}
    return matches


def start_worker(*options):
    with open("feed") as feed:
        command = [PROGRAM, "run", "sponsors.json", "appeal", "--pace", "1ms", *options]
        return subprocess.Popen(command, stdin=feed, stdout=subprocess.DEVNULL)


def report():
    run = subprocess.run([PROGRAM, "report", "appeal"], check=True, capture_output=True, text=True)
    return {row["gift"]: row for row in csv.DictReader(run.stdout.splitlines())}


def run_until(is_done, *options):
    worker = start_worker(*options)
    try:
        while not is_done():
            assert worker.poll() is None and time.monotonic() < deadline
            time.sleep(0.2)
    finally:
        worker.kill()
        worker.wait()


def has_thanked_all():
    if len(letters) < len(cleared):
        return False
    return {gift for gift, row in report().items() if row["thanks"] == "sent"} == cleared


deadline = time.monotonic() + 120 + COUNT / 200
run_until(lambda: len(letters) >= COUNT // 3, "--thank-within", "1s")
run_until(has_thanked_all, "--thank-within", "1s")

least, most = matches_if_stuck_payments(clear=True), matches_if_stuck_payments(clear=False)
held_up = {gift for gift in cleared if least[gift] != most[gift]}
rows = report()
assert held_up and {gift for gift in cleared if rows[gift]["match"] == "provisional"} == held_up

# The stuck payments now fail, which frees their money and calls for no more messages.
tries = len(letters)
statuses.update({gift: "failed" for gift in gifts if gift not in cleared})
worker = start_worker()
try:
    assert worker.wait(deadline - time.monotonic()) == 0
finally:
    worker.kill()

assert len(letters) == tries
rows = report()
assert {gift: {name: int(rows[gift][name]) for name in caps} for gift in cleared} == most

assert len(dict(letters)) == len(cleared)
first_tries = {}
for key, letter in letters:
    assert first_tries.setdefault(key, letter) == letter
    gift, told = letter["gift"], {each["sponsor"]: each["cents"] for each in letter["matches"]}
    assert "Ample" in told
    assert all(cents == least[gift][name] == most[gift][name] for name, cents in told.items())
