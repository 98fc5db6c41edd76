#!/usr/bin/env python3
"""Runs the built program on a large inn's year in which every guest typed a booking's number."""
import itertools
import random

from inn import Inn

GUESTS = 20_000
ROOMS = 5_000
WIDE = str.maketrans("0123456789 ", "０１２３４５６７８９　")

# Each story has its deposits, what came with the first one's number, what came with none, how its
# cases are headed, and the yen that it applies.
STORIES = [
    ([30_000], [30_000], [], ["Paid in full"], 30_000),
    ([30_000], [10_000, 20_000], [], ["Paid in full"], 30_000),
    ([30_000], [10_000], [20_000], ["Paid in full"], 30_000),
    ([10_000, 10_000], [10_000], [10_000], ["Paid in full"] * 2, 20_000),
    ([30_000, 25_000], [25_000], [], ["Short by", "Waiting for"], 25_000),
    ([20_000, 20_000], [40_000], [], ["Over by", "Waiting for"], 0),
    ([30_000, 20_000], [10_000], [20_000], ["Equally good"], 0),
]

rng = random.Random(1)
inn = Inn()
names = map("".join, itertools.product("ｶｷｸｹｺｻｼｽｾｿ", repeat=5))
guests = [(next(names), rng.choice(STORIES)) for _ in range(GUESTS)]

# An agent's rooms are all alike, so only the numbers tell them apart.
guests += [("ｶ)ﾀﾋﾞ", STORIES[0])] * ROOMS
for name, (deposits, numbered, others, headed, taken) in guests:
    ids = [inn.book(name, deposit, prefix="") for deposit in deposits]
    number = ids[0] + rng.choice(["", " "])
    if rng.random() < 0.5:
        number = number.translate(WIDE)
    for amount in numbered:
        inn.pay("2027-01-05", number + name, amount)
    for amount in others:
        inn.pay("2027-01-06", name, amount)
    inn.expect(headed, taken)

inn.check(rng, shift_jis="payments")
