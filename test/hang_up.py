#!/usr/bin/env -S python3 -B
"""Has the message service hang up on connections that have worked, over real HTTP.

An HTTP client may then send the call again by itself, at once, which would go around the pace. The
simulated network doesn't show that.
"""
import time

from harness import deadline_in, donation, run_to_end, start_services, write_appeal

GIFTS = [f"g{n}" for n in range(6)]
tries = {}


def hang_up_on_every_other_gift(_, letter):
    is_new = letter["gift"] not in tries
    tries.setdefault(letter["gift"], []).append(time.monotonic())
    if is_new and len(tries) % 2 == 0:
        raise ConnectionError


services = start_services(hang_up_on_every_other_gift)
services.status_of = lambda _: "cleared"
write_appeal([], map(donation, GIFTS))
run_to_end(["--max-calls", "1"], deadline_in(120))

# A try that went back through the worker's queue comes at least a second after the hang-up.
assert sorted(len(tries[gift]) for gift in GIFTS) == [1, 1, 1, 2, 2, 2], tries
assert all(times[1] - times[0] >= 1 for times in tries.values() if len(times) == 2), tries
