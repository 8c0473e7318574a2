#!/usr/bin/env python3
"""Mails a large group's months, and compares every mail and sheet with a model in exact fractions."""
import csv
import random
import time
from fractions import Fraction

import fake_relay

SUBSIDIARIES, ACCOUNTS = 500, 20
LENDING, BORROWING = "3.1275", "4.8750"


def money(cents):
    return f"{'-' if cents < 0 else ''}{abs(cents) // 100}.{abs(cents) % 100:02}"


def model(opening, sweeps, month, days, days_in_year):
    """Returns the sheet's rows and the closing balance. Python's round is half-even."""
    rows = [["Opening", "", money(opening), "", ""]]
    balance, accrued = opening, 0
    for day in range(1, days + 1):
        swept = sum(cents for swept_on, cents in sweeps if swept_on == day)
        balance += swept
        rate = LENDING if balance > 0 else BORROWING
        interest = round(balance * Fraction(rate) / 100 / days_in_year)
        accrued += interest
        rows.append(
            [f"{month}-{day:02}", money(swept), money(balance), rate if balance else "", money(interest)]
        )
    net = sum(cents for _, cents in sweeps)
    closing = opening + net + accrued
    rows += [["Total", money(net), "", "", money(accrued)], ["Closing", "", money(closing), "", ""]]
    return rows, closing


def check(month, days, days_in_year, options=""):
    rng = random.Random(1)
    balance_rows, sweep_rows, expected, held = [], [], {}, []
    for n in range(SUBSIDIARIES):
        scale = 10 ** rng.randint(0, 16)
        opening = rng.randint(-scale, scale)
        sweeps = [(day, rng.randint(-scale, scale)) for day in range(1, days + 1) for _ in range(ACCOUNTS)]
        rows, closing = model(opening, sweeps, month, days, days_in_year)
        if n % 50 == 0:
            closing += rng.choice([-1, 1])
            held.append(f"S{n}:")
        else:
            expected[f"finance@s{n}.example"] = (f"Société {n}", rows)
        balance_rows.append(f"S{n},Société {n},finance@s{n}.example,{money(opening)},{money(closing)}\n")
        sweep_rows += [f"S{n},{month}-{day:02},{money(cents)}\n" for day, cents in sweeps]

    rng.shuffle(sweep_rows)
    with open("balances.csv", "w", encoding="utf-8") as file:
        file.writelines(["subsidiary,name,contact,opening,closing\n", *balance_rows])
    with open("sweeps.csv", "w") as file:
        file.writelines(["subsidiary,date,amount\n", *sweep_rows])

    start = time.monotonic()
    result, relay = fake_relay.run(
        f"--month {month} --lending-rate {LENDING}% --borrowing-rate {BORROWING}% "
        f"--security plain {options}"
    )
    print(f"{len(sweep_rows)} sweeps and {len(relay.mails)} mails in {time.monotonic() - start:.1f} s")

    assert (result.returncode, result.stderr) == (1, ""), result
    assert [line.split()[1] for line in result.stdout.splitlines() if line.startswith("held")] == held
    assert result.stdout.endswith("490 mailed, 10 held back, 0 unsent, 0 unsure\n")
    assert [recipients for recipients, _ in relay.mails] == [[contact] for contact in expected]
    for [contact], message in relay.mails:
        name, rows = expected[contact]
        assert message["To"] == contact and message["Subject"].endswith(f": {name}")
        [sheet] = message.iter_attachments()
        assert list(csv.reader(sheet.get_content().splitlines()))[1:] == rows, contact
        body = {" ".join(line.replace(",", "").split()) for line in message.get_body().get_content().splitlines()}
        assert body >= {
            f"{month}-01 to {month}-{days}",
            f"Opening balance EUR {rows[0][2]}",
            f"Net sweeps EUR {rows[-2][1]}",
            f"Accrued interest EUR {rows[-2][4]}",
            f"Closing balance EUR {rows[-1][2]}",
            f"Lending rate while you are owed: {LENDING}% a year",
            f"Borrowing rate while you owe: {BORROWING}% a year",
            f"Day count: actual/{days_in_year} with each day rounded half-even to the cent",
        }, contact


check("2027-01", 31, 360)
check("2028-02", 29, 365, "--day-count 365")  # A leap year has 365 days of interest too.
