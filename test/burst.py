#!/usr/bin/env -S python3 -B
"""Has the message service take no connections for its first 3 s, over real HTTP.

The calls wait in the system's queue meanwhile, and then arrive together, unless the pace is strict.
The simulated network has no such queue.
"""
import time

from harness import Services, deadline_in, donation, run_to_end, use_services, write_appeal

GIFTS = [f"g{n}" for n in range(20)]
checks = []
messages = []


class LateServices(Services):
    def serve_forever(self):
        time.sleep(3)
        super().serve_forever()


def clear(_):
    checks.append(time.monotonic())
    return "cleared"


def answer_slowly(*_):
    arrived_at = time.monotonic()
    time.sleep(0.05)
    messages.append((arrived_at, time.monotonic()))


payment_service = Services(0, None)
payment_service.status_of = clear
use_services(payment_service, LateServices(0, answer_slowly))
write_appeal([], map(donation, GIFTS))
run_to_end(["--pace", "100ms", "--strict-pace"], deadline_in(120))

messages.sort()
assert len(checks) == len(messages) == len(GIFTS)
assert max(checks) < messages[0][0]
rests = [arrived_at - answered_at for (_, answered_at), (arrived_at, _) in zip(messages, messages[1:])]
assert min(rests) >= 0.1, rests
