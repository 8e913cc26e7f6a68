#!/usr/bin/env -S python3 -B
"""Rehearses a rush in which one payment in a hundred never ends, over real HTTP.

Every donor whose own payment has cleared has to be thanked meanwhile, though the worker is killed
partway, and told of no match that the stuck payments then change. The number of donations may be
given as an argument.
"""
import random
import sys

from harness import (
    deadline_in, donation, read_table, run_and_kill, run_to_end, start_services, write_appeal,
)

COUNT = int(sys.argv[1]) if len(sys.argv) > 1 else 10_000

rng = random.Random(1)
gifts = {f"g{n}": rng.randint(1, 20_000) for n in range(COUNT)}
statuses = {gift: "pending" if n % 100 == 0 else "cleared" for n, gift in enumerate(gifts)}
cleared = {gift for gift, status in statuses.items() if status == "cleared"}

# The first two run out along the way.
caps = {"Early": COUNT * 1000 + 1, "Late": COUNT * 7000 + 3, "Ample": 10**12}
sponsors = [{"name": name, "cap_cents": cap, "offers": [{}]} for name, cap in caps.items()]
write_appeal(sponsors, [donation(gift, cents) for gift, cents in gifts.items()])

letters = []
services = start_services(lambda key, letter: letters.append((key, letter)))
services.status_of = statuses.get


def matches_if_stuck_payments(clear):
    left = dict(caps)
    matches = {}
    for gift, cents in gifts.items():
        if clear or gift in cleared:
            matches[gift] = {name: min(cents, left[name]) for name in caps}
            left = {name: left[name] - matches[gift][name] for name in caps}
    return matches


def report():
    return {row["gift"]: row for row in read_table("report")}


def has_thanked_all():
    if len(letters) < len(cleared):
        return False
    return {gift for gift, row in report().items() if row["thanks"] == "sent"} == cleared


deadline = deadline_in(120 + COUNT / 200)
for is_done in [lambda: len(letters) >= COUNT // 3, has_thanked_all]:
    run_and_kill(["--pace", "1ms", "--thank-within", "1s"], deadline, when=is_done, poll_seconds=0.2)

least, most = matches_if_stuck_payments(clear=True), matches_if_stuck_payments(clear=False)
held_up = {gift for gift in cleared if least[gift] != most[gift]}
rows = report()
assert held_up and {gift for gift in cleared if rows[gift]["match"] == "provisional"} == held_up

# The stuck payments now fail, which frees their money and calls for no more messages.
tries = len(letters)
statuses.update({gift: "failed" for gift in gifts if gift not in cleared})
run_to_end(["--pace", "1ms"], deadline)

assert len(letters) == tries
rows = report()
assert {gift: {name: int(rows[gift][name]) for name in caps} for gift in cleared} == most

assert len(dict(letters)) == len(cleared)
first_tries = {}
for key, letter in letters:
    assert first_tries.setdefault(key, letter) == letter
    gift, told = letter["gift"], {each["sponsor"]: each["cents"] for each in letter["matches"]}
    assert "Ample" in told
    assert all(cents == least[gift][name] == most[gift][name] for name, cents in told.items())
