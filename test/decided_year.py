#!/usr/bin/env python3
"""Runs the built program on a large inn's year in which the staff decided something for everyone."""
import itertools
import random

from inn import Inn

GUESTS = 20_000
PARTY = 5_000

# Each story has its deposits, what the staff assigned to them, what else the guest paid, how its case is
# headed, and the yen that it applies and sets aside.
STORIES = [
    ([30_000], [30_000], [], "Paid in full", 30_000, 0),
    ([20_000, 25_000], [40_000, 10_000], [], "Paid in full", 45_000, 5_000),
    ([20_000, 25_000], [44_560], [], "Short by", 44_560, 0),
    ([30_000], [10_000], [], "Short by", 10_000, 0),
    ([30_000], [10_000], [20_000], "Paid in full", 30_000, 0),
    ([30_000], [10_000], [30_000], "Over by", 0, 0),
    ([], [12], [], "Set aside", 0, 12),
]
party = ([100] * PARTY, [50 * PARTY] * 2, [], "Paid in full", 100 * PARTY, 0)

rng = random.Random(1)
stories = [rng.choice(STORIES) for _ in range(GUESTS)] + [party]
inn = Inn()
for letters, story in zip(itertools.product("ｶｷｸｹｺｻｼｽｾｿ", repeat=5), stories):
    name = "".join(letters)
    deposits, assigned, others, heading, taken, left = story
    ids = [inn.book(name, deposit) for deposit in deposits]

    # An agent made all of the decided payments on one day, so thousands of them are alike.
    for amount in assigned:
        rng.shuffle(ids)
        inn.pay("2027-01-05", "ｶ)ﾀﾋﾞ", amount)
        inn.decide("2027/1/5", "ｶ)ﾀﾋﾞ", amount, ids)
    for amount in others:
        inn.pay("2027-01-06", name, amount)
    inn.expect([heading], taken, aside=left)

inn.check(rng, shift_jis="decisions")
