"""What the scripts share. Each adds rows to an Inn, with what they should come to, and checks it."""
import collections
import os
import re
import subprocess

HEADERS = {
    "bookings": "id,reading,deposit,booked_on,due_on,check_in",
    "payments": "date,payer,amount",
    "decisions": "date,payer,amount,action,bookings",
}


class Inn:
    def __init__(self):
        self.ids, self.bookings, self.payments, self.decisions = [], [], [], []
        self.headings = collections.Counter()
        self.received = self.applied = self.aside = 0

    def book(self, reading, deposit, dates=("2027-01-04", "2027-01-11", "2027-02-05"), prefix="B"):
        """Adds a booking, and returns its id."""
        id = f"{prefix}{len(self.ids)}"
        self.ids.append(id)
        self.bookings.append((id, reading, deposit, *dates))
        return id

    def pay(self, date, payer, amount):
        self.payments.append((date, payer, amount))
        self.received += amount

    def decide(self, date, payer, amount, ids):
        """Assigns a payment to these bookings, or sets it aside if there are none."""
        self.decisions.append((date, payer, amount, "apply" if ids else "aside", "+".join(ids)))

    def expect(self, headings, applied, aside=0):
        """Says how some cases are headed, and how many yen they apply and set aside."""
        self.headings.update(headings)
        self.applied += applied
        self.aside += aside

    def check(self, rng, shift_jis, crlf=None):
        """Runs the built program on shuffled rows, and checks its headings, rows and totals.

        `shift_jis` names the file that's in that encoding, and `crlf` the one with those line ends.
        """
        rng.shuffle(self.payments)
        rng.shuffle(self.decisions)
        for name, header in HEADERS.items():
            encoding = "cp932" if name == shift_jis else "utf-8"
            newline = "\r\n" if name == crlf else "\n"
            with open(f"{name}.csv", "w", encoding=encoding, newline=newline) as file:
                print(header, file=file)
                for row in getattr(self, name):
                    print(*row, sep=",", file=file)

        command = [os.environ["PROGRAM"], "bookings.csv", "payments.csv"]
        if self.decisions:
            command += ["--decisions", "decisions.csv"]
        self.check_report(subprocess.run(command, check=True, stdout=subprocess.PIPE).stdout.decode())

    def check_report(self, report):
        def find_all(pattern):
            return re.findall(pattern, report, re.MULTILINE)

        for heading, count in self.headings.items():
            assert len(find_all(f"^{heading}")) == count, heading
        assert sorted(find_all(r"^  booking (\S+)")) == sorted(self.ids)
        rows = sorted(map(int, find_all(r"^  payment row (\d+)")))
        assert rows == list(range(2, len(self.payments) + 2))
        assert len(find_all(r" \(by staff\)$")) == len(self.decisions)

        totals = [self.received, self.applied, self.received - self.applied]
        if self.aside:
            totals.append(self.aside)
        shown = find_all(r"^(?:Received|Applied|Unmatched|Of that, set aside) +¥(.*)")
        assert shown == [f"{yen:,}" for yen in totals]
