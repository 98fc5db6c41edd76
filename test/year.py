#!/usr/bin/env python3
"""Runs the built program on a large inn's year, whose right answer is known as it's made."""
import datetime
import random

from inn import Inn

GUESTS = 20_000
ROOMS = 5_000
SYLLABLES = list(zip(
    "か が き ぎょ さ ざ しゅ た だ っと な は ば ぱ み ゆー りょう ん".split(),
    "ｶ ｶﾞ ｷ ｷﾞﾖ ｻ ｻﾞ ｼﾕ ﾀ ﾀﾞ ﾂﾄ ﾅ ﾊ ﾊﾞ ﾊﾟ ﾐ ﾕｳ ﾘﾖ- ﾝ".split(),
))

# Each story has its deposits, its payments, how its case is headed, and the yen that it applies.
STORIES = [
    ([30_000], [30_000], "Paid in full", 30_000),
    ([30_000], [10_000, 20_000], "Paid in full", 30_000),
    ([20_000, 25_000], [45_000], "Paid in full", 45_000),
    ([20_000], [19_560], "Short by", 19_560),
    ([10_000, 10_000], [10_000], "Equally good", 0),
    ([10_000], [12_000], "Over by", 0),
    ([], [10_000], "No booking found", 0),
    ([10_000], [], "Waiting for", 0),
]

rng = random.Random(1)
inn = Inn()
for number in rng.sample(range(len(SYLLABLES) ** 5), GUESTS):
    name = [SYLLABLES[number // len(SYLLABLES) ** place % len(SYLLABLES)] for place in range(5)]
    reading, slip = ("".join(script) for script in zip(*name))
    booked = datetime.date(2027, 1, 1) + datetime.timedelta(rng.randrange(365))
    paid, due, check_in = (booked + datetime.timedelta(days) for days in (2, 7, 40))
    deposits, amounts, heading, taken = rng.choice(STORIES)
    for deposit in deposits:
        inn.book(reading, deposit, dates=(booked, due, check_in))
    for amount in amounts:
        inn.pay(f"{paid:%Y/%m/%d}", slip, amount)
    inn.expect([heading], taken)

# An agent pays for each room exactly, except the only one that's typed with its company's form.
for deposit in range(10_000, 10_000 + ROOMS):
    inn.book("たび", deposit)
    inn.pay("2027/01/05", "ｶ)ﾀﾋﾞ", deposit)
    inn.expect(["Paid in full"], deposit)
inn.book("㈱たび", 7000)
inn.expect(["Waiting for"], 0)

inn.check(rng, shift_jis="payments", crlf="payments")
