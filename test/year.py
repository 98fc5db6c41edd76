#!/usr/bin/env python3
"""Runs the built program on a large inn's year, whose right answer is known as it's made."""
import collections
import datetime
import os
import random
import re
import subprocess

GUESTS = 20_000
ROOMS = 5_000
SYLLABLES = list(zip(
    "か が き ぎょ さ ざ しゅ た だ っと な は ば ぱ み ゆー りょう ん".split(),
    "ｶ ｶﾞ ｷ ｷﾞﾖ ｻ ｻﾞ ｼﾕ ﾀ ﾀﾞ ﾂﾄ ﾅ ﾊ ﾊﾞ ﾊﾟ ﾐ ﾕｳ ﾘﾖ- ﾝ".split(),
))

# Each story has its deposits, its payments, how its case is headed, and the yen that it applies.
STORIES = [
    ([30_000], [30_000], "Paid in full", 30_000),
    ([30_000], [10_000, 20_000], "Paid in full", 30_000),
    ([20_000, 25_000], [45_000], "Paid in full", 45_000),
    ([20_000], [19_560], "Short by", 19_560),
    ([10_000, 10_000], [10_000], "Equally good", 0),
    ([10_000], [12_000], "Over by", 0),
    ([], [10_000], "No booking found", 0),
    ([10_000], [], "Waiting for", 0),
]

rng = random.Random(1)
bookings, payments, headings = [], [], collections.Counter()
received = applied = 0
for number in rng.sample(range(len(SYLLABLES) ** 5), GUESTS):
    name = [SYLLABLES[number // len(SYLLABLES) ** place % len(SYLLABLES)] for place in range(5)]
    reading, slip = ("".join(script) for script in zip(*name))
    booked = datetime.date(2027, 1, 1) + datetime.timedelta(rng.randrange(365))
    paid, due, check_in = (booked + datetime.timedelta(days) for days in (2, 7, 40))
    deposits, amounts, heading, taken = rng.choice(STORIES)
    for deposit in deposits:
        bookings.append(f"B{len(bookings)},{reading},{deposit},{booked},{due},{check_in}\n")
    payments += [f"{paid:%Y/%m/%d},{slip},{amount}\r\n" for amount in amounts]
    headings[heading] += 1
    received += sum(amounts)
    applied += taken

# An agent pays for each room exactly, except the only one that's typed with its company's form.
for deposit in range(10_000, 10_000 + ROOMS):
    bookings.append(f"B{len(bookings)},たび,{deposit},2027-01-04,2027-01-11,2027-02-05\n")
    payments.append(f"2027/01/05,ｶ)ﾀﾋﾞ,{deposit}\r\n")
    received += deposit
    applied += deposit
bookings.append(f"B{len(bookings)},㈱たび,7000,2027-01-04,2027-01-11,2027-02-05\n")
headings.update({"Paid in full": ROOMS, "Waiting for": 1})

rng.shuffle(payments)
with open("bookings.csv", "w", encoding="utf-8") as file:
    file.writelines(["id,reading,deposit,booked_on,due_on,check_in\n", *bookings])
with open("payments.csv", "w", encoding="cp932", newline="") as file:
    file.writelines(["date,payer,amount\r\n", *payments])

command = [os.environ["PROGRAM"], "bookings.csv", "payments.csv"]
report = subprocess.run(command, check=True, stdout=subprocess.PIPE).stdout.decode()


def find_all(pattern):
    return re.findall(pattern, report, re.MULTILINE)


for heading, count in headings.items():
    assert len(find_all(f"^{heading}")) == count, heading
assert sorted(map(int, find_all(r"^  booking B(\d+)"))) == list(range(len(bookings)))
assert sorted(map(int, find_all(r"^  payment row (\d+)"))) == list(range(2, len(payments) + 2))
assert find_all(r"^(?:Received|Applied|Unmatched) +¥(.*)") == [
    f"{yen:,}" for yen in (received, applied, received - applied)
]
