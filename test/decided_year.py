#!/usr/bin/env python3
"""Runs the built program on a large inn's year in which the staff decided something for everyone."""
import collections
import itertools
import os
import random
import re
import subprocess

GUESTS = 20_000
PARTY = 5_000

# Each story has its deposits, what the staff gave to them, what else the guest paid, how its case is
# headed, and the yen that it applies and sets aside.
STORIES = [
    ([30_000], [30_000], [], "Paid in full", 30_000, 0),
    ([20_000, 25_000], [40_000, 10_000], [], "Paid in full", 45_000, 5_000),
    ([20_000, 25_000], [44_560], [], "Short by", 44_560, 0),
    ([30_000], [10_000], [], "Short by", 10_000, 0),
    ([30_000], [10_000], [20_000], "Paid in full", 30_000, 0),
    ([30_000], [10_000], [30_000], "Over by", 0, 0),
    ([], [12], [], "Set aside", 0, 12),
]
party = ([100] * PARTY, [50 * PARTY] * 2, [], "Paid in full", 100 * PARTY, 0)

rng = random.Random(1)
stories = [rng.choice(STORIES) for _ in range(GUESTS)] + [party]
bookings, payments, decisions, headings = [], [], [], collections.Counter()
received = applied = aside = 0
for letters, story in zip(itertools.product("ｶｷｸｹｺｻｼｽｾｿ", repeat=5), stories):
    name = "".join(letters)
    deposits, given, others, heading, taken, left = story
    ids = [f"B{len(bookings) + at}" for at in range(len(deposits))]
    for id, deposit in zip(ids, deposits):
        bookings.append(f"{id},{name},{deposit},2027-01-04,2027-01-11,2027-02-05\n")

    # An agent made all of the decided payments on one day, so thousands of them are alike.
    for amount in given:
        rng.shuffle(ids)
        payments.append(f"2027-01-05,ｶ)ﾀﾋﾞ,{amount}\n")
        decisions.append(f"2027/1/5,ｶ)ﾀﾋﾞ,{amount},{'apply' if ids else 'aside'},{'+'.join(ids)}\n")
    payments += [f"2027-01-06,{name},{amount}\n" for amount in others]
    headings[heading] += 1
    received += sum(given + others)
    applied += taken
    aside += left

rng.shuffle(payments)
rng.shuffle(decisions)
with open("bookings.csv", "w", encoding="utf-8") as file:
    file.writelines(["id,reading,deposit,booked_on,due_on,check_in\n", *bookings])
with open("payments.csv", "w", encoding="utf-8") as file:
    file.writelines(["date,payer,amount\n", *payments])
with open("decisions.csv", "w", encoding="cp932") as file:
    file.writelines(["date,payer,amount,action,bookings\n", *decisions])

command = [os.environ["PROGRAM"], "bookings.csv", "payments.csv", "--decisions", "decisions.csv"]
report = subprocess.run(command, check=True, stdout=subprocess.PIPE).stdout.decode()


def find_all(pattern):
    return re.findall(pattern, report, re.MULTILINE)


for heading, count in headings.items():
    assert len(find_all(f"^{heading}")) == count, heading
assert sorted(map(int, find_all(r"^  booking B(\d+)"))) == list(range(len(bookings)))
assert sorted(map(int, find_all(r"^  payment row (\d+)"))) == list(range(2, len(payments) + 2))
assert len(find_all(r" \(by staff\)$")) == len(decisions)
assert find_all(r"^(?:Received|Applied|Unmatched|Of that, set aside) +¥(.*)") == [
    f"{yen:,}" for yen in (received, applied, received - applied, aside)
]
