#!/usr/bin/env -S python3 -B
"""Runs a rush of donations through the built program, over real HTTP, and kills it partway.

What the donors, the studio and the report are told has to agree with a plain pass over the gifts.
The number of donations may be given as an argument. Some 300 pledges come between them.
"""
import random
import sys

from harness import (
    deadline_in, read_table, read_totals, run_and_kill, run_to_end, start_services, write_appeal,
)

COUNT = int(sys.argv[1]) if len(sys.argv) > 1 else 10_000
REGIONS = ["North", "South", "East", "West"]
HOUR = ("2027-03-01T20:00:00Z", "2027-03-01T21:00:00Z")

rng = random.Random(1)
gifts = [
    {
        "id": f"g{n}-declined" if rng.random() < 0.3 else f"g{n}",
        "donor": f"donor{n}@example.org",
        "cents": rng.randint(1, 20_000),
        "given_at": f"2027-03-01T{19 + 3 * n // COUNT}:{rng.randrange(60):02}:00Z",
        "region": rng.choice(REGIONS),
        "first_time": rng.random() < 0.4,
    }
    for n in range(COUNT)
]

# Each sponsor's cap, offer, and what that offer means. All but the last run out along the way.
terms = {
    "Everyone": (COUNT * 2000 + 1, {}, lambda gift: gift["cents"]),
    "Northern": (
        COUNT * 500 + 7,
        {"regions": ["North"], "percent": 50},
        lambda gift: gift["cents"] // 2 if gift["region"] == "North" else 0,
    ),
    "Hourly": (
        COUNT * 1000 + 3,
        {"from": HOUR[0], "until": HOUR[1]},
        lambda gift: gift["cents"] if HOUR[0] <= gift["given_at"] < HOUR[1] else 0,
    ),
    "Newcomers": (
        10**12,
        {"first_time_only": True, "percent": 200, "max_cents_per_gift": 5000},
        lambda gift: min(2 * gift["cents"], 5000) if gift["first_time"] else 0,
    ),
}

# The pledge that comes just before a gift. Each has about as much as the gifts up to its sponsor's
# next one ask for, so some of its money is often carried forward, and often none is.
pledges = {
    n: {
        "pledge": f"p{n}",
        "sponsor": rng.choice(["Late", "Later"]),
        "add_cents": rng.randint(1, COUNT * 70),
        "offers": [{"percent": rng.choice([50, 100])}],
    }
    for n in rng.sample(range(COUNT), 300)
}


def expected_matches():
    left = {name: cap for name, (cap, _, _) in terms.items()}
    promises = {name: promise for name, (_, _, promise) in terms.items()}
    matches = {}
    for n, gift in enumerate(gifts):
        if pledge := pledges.get(n):
            name, percent = pledge["sponsor"], pledge["offers"][0]["percent"]
            left[name] = left.get(name, 0) + pledge["add_cents"]
            promises[name] = lambda gift, percent=percent: gift["cents"] * percent // 100
        if not gift["id"].endswith("declined"):
            shares = {name: min(promise(gift), left[name]) for name, promise in promises.items()}
            left = {name: left[name] - shares[name] for name in promises}
            matches[gift["id"]] = {name: cents for name, cents in shares.items() if cents > 0}
    assert [name for name in terms if left[name] > 0] == ["Newcomers"]
    return matches


sponsors = [{"name": name, "cap_cents": cap, "offers": [offer]} for name, (cap, offer, _) in terms.items()]
write_appeal(sponsors, [line for n, gift in enumerate(gifts) for line in [pledges.get(n), gift] if line])

letters = []
start_services(lambda key, letter: letters.append((key, letter)))

deadline = deadline_in(120 + COUNT / 200)
run_and_kill(["--pace", "1ms"], deadline, when=lambda: len(letters) >= COUNT // 20)
run_to_end(["--pace", "1ms"], deadline)

expected = expected_matches()
assert {letter["gift"] for _, letter in letters} == set(expected)
assert len({(key, letter["gift"]) for key, letter in letters}) == len(dict(letters)) == len(expected)
for _, letter in letters:
    assert {each["sponsor"]: each["cents"] for each in letter["matches"]} == expected[letter["gift"]]

totals = read_totals()
certain = [total["certain"]["total_cents"] for total in totals]
given = sum(gift["cents"] for gift in gifts if gift["id"] in expected)
assert certain == sorted(certain)
assert certain[-1] == given + sum(sum(shares.values()) for shares in expected.values())
assert totals[-1]["pending"]["total_cents"] == 0

rows = read_table("report")
assert [row["gift"] for row in rows] == [gift["id"] for gift in gifts]
for row in rows:
    shares = {name: int(row[name]) for name in [*terms, "Late", "Later"] if row[name] != "0"}
    assert row["match"] == "final" and shares == expected.get(row["gift"], {})

places = [(row["pledge"], int(row["gifts_before"])) for row in read_table("pledges")]
assert places == [(f"p{n}", n) for n in sorted(pledges)]
