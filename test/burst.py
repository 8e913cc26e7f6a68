#!/usr/bin/env python3
"""Has the message service take no connections for its first 3 s, over real HTTP.

The calls wait in the system's queue meanwhile, and then arrive together, unless the pace is strict.
The simulated network has no such queue.
"""
import json
import os
import subprocess
import sys
import time
from pathlib import Path

sys.dont_write_bytecode = True
sys.path.insert(0, str(Path(__file__).resolve().parent.parent / "example"))
from services import Services

GIFTS = [f"g{n}" for n in range(20)]
checks = []
messages = []


class LateServices(Services):
    def serve_forever(self):
        time.sleep(3)
        super().serve_forever()


def clear(_):
    checks.append(time.monotonic())
    return "cleared"


def answer_slowly(*_):
    arrived_at = time.monotonic()
    time.sleep(0.05)
    messages.append((arrived_at, time.monotonic()))


payment_service = Services(0, None)
payment_service.status_of = clear
for name, service in [("PAYMENTS", payment_service), ("MESSAGES", LateServices(0, answer_slowly))]:
    os.environ[f"{name}_URL"] = f"http://127.0.0.1:{service.server_port}"
    os.environ[f"{name}_TOKEN"] = "placeholder"

Path("sponsors.json").write_text("[]")
donation = {"donor": "ann@example.org", "cents": 1, "given_at": "2027-03-01T20:00:00Z"}
feed = "".join(json.dumps({"id": gift, **donation}) + "\n" for gift in GIFTS)
command = [os.environ["PROGRAM"], "run", "sponsors.json", "appeal", "--pace", "100ms", "--strict-pace"]
subprocess.run(command, input=feed, text=True, check=True, timeout=120)

messages.sort()
assert len(checks) == len(messages) == len(GIFTS)
assert max(checks) < messages[0][0]
rests = [arrived_at - answered_at for (_, answered_at), (arrived_at, _) in zip(messages, messages[1:])]
assert min(rests) >= 0.1, rests
