#!/usr/bin/env python3
"""Has the message service hang up on connections that have worked, over real HTTP.

An HTTP client may then send the call again by itself, at once, which would go around the pace. The
simulated network doesn't show that.
"""
import json
import os
import subprocess
import sys
import time
from pathlib import Path

sys.dont_write_bytecode = True
sys.path.insert(0, str(Path(__file__).resolve().parent.parent / "example"))
from services import Services

GIFTS = [f"g{n}" for n in range(6)]
tries = {}


def hang_up_on_every_other_gift(_, letter):
    is_new = letter["gift"] not in tries
    tries.setdefault(letter["gift"], []).append(time.monotonic())
    if is_new and len(tries) % 2 == 0:
        raise ConnectionError


services = Services(int(os.environ["PORT"]), hang_up_on_every_other_gift)
services.status_of = lambda _: "cleared"
for service in ["PAYMENTS", "MESSAGES"]:
    os.environ[f"{service}_URL"] = os.environ["URL"]
    os.environ[f"{service}_TOKEN"] = "placeholder"

Path("sponsors.json").write_text("[]")
donation = {"donor": "ann@example.org", "cents": 1, "given_at": "2027-03-01T20:00:00Z"}
feed = "".join(json.dumps({"id": gift, **donation}) + "\n" for gift in GIFTS)
command = [os.environ["PROGRAM"], "run", "sponsors.json", "appeal", "--max-calls", "1"]
subprocess.run(command, input=feed, text=True, check=True, timeout=120)

# A try that went back through the worker's queue comes at least a second after the hang-up.
assert sorted(len(tries[gift]) for gift in GIFTS) == [1, 1, 1, 2, 2, 2], tries
assert all(times[1] - times[0] >= 1 for times in tries.values() if len(times) == 2), tries
