#!/usr/bin/env python3
"""Runs the built program on a large inn's year in which every guest typed a booking's number."""
import collections
import itertools
import os
import random
import re
import subprocess

GUESTS = 20_000
ROOMS = 5_000
WIDE = str.maketrans("0123456789 ", "０１２３４５６７８９　")

# Each story has its deposits, what came with the first one's number, what came with none, how its
# cases are headed, and the yen that it applies.
STORIES = [
    ([30_000], [30_000], [], ["Paid in full"], 30_000),
    ([30_000], [10_000, 20_000], [], ["Paid in full"], 30_000),
    ([30_000], [10_000], [20_000], ["Paid in full"], 30_000),
    ([10_000, 10_000], [10_000], [10_000], ["Paid in full"] * 2, 20_000),
    ([30_000, 25_000], [25_000], [], ["Short by", "Waiting for"], 25_000),
    ([20_000, 20_000], [40_000], [], ["Over by", "Waiting for"], 0),
    ([30_000, 20_000], [10_000], [20_000], ["Equally good"], 0),
]

rng = random.Random(1)
bookings, payments, headings = [], [], collections.Counter()
received = applied = 0
names = map("".join, itertools.product("ｶｷｸｹｺｻｼｽｾｿ", repeat=5))
guests = [(next(names), rng.choice(STORIES)) for _ in range(GUESTS)]

# An agent's rooms are all alike, so only the numbers tell them apart.
guests += [("ｶ)ﾀﾋﾞ", STORIES[0])] * ROOMS
for name, (deposits, numbered, others, headed, taken) in guests:
    number = f"{len(bookings)}{rng.choice(['', ' '])}"
    if rng.random() < 0.5:
        number = number.translate(WIDE)
    for deposit in deposits:
        bookings.append(f"{len(bookings)},{name},{deposit},2027-01-04,2027-01-11,2027-02-05\n")
    payments += [f"2027-01-05,{number}{name},{amount}\n" for amount in numbered]
    payments += [f"2027-01-06,{name},{amount}\n" for amount in others]
    headings.update(headed)
    received += sum(numbered + others)
    applied += taken

rng.shuffle(payments)
with open("bookings.csv", "w", encoding="utf-8") as file:
    file.writelines(["id,reading,deposit,booked_on,due_on,check_in\n", *bookings])
with open("payments.csv", "w", encoding="cp932") as file:
    file.writelines(["date,payer,amount\n", *payments])

command = [os.environ["PROGRAM"], "bookings.csv", "payments.csv"]
report = subprocess.run(command, check=True, stdout=subprocess.PIPE).stdout.decode()


def find_all(pattern):
    return re.findall(pattern, report, re.MULTILINE)


for heading, count in headings.items():
    assert len(find_all(f"^{heading}")) == count, heading
assert sorted(map(int, find_all(r"^  booking (\d+)"))) == list(range(len(bookings)))
assert sorted(map(int, find_all(r"^  payment row (\d+)"))) == list(range(2, len(payments) + 2))
assert find_all(r"^(?:Received|Applied|Unmatched) +¥(.*)") == [
    f"{yen:,}" for yen in (received, applied, received - applied)
]
