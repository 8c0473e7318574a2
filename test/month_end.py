#!/usr/bin/env python3
"""Mails a large group's months, and compares every mail and sheet with a model in exact fractions."""
import csv
import datetime
import random
import time
from decimal import Decimal
from fractions import Fraction

import fake_relay

SUBSIDIARIES, ACCOUNTS = 500, 20
LENDING, BORROWING = "3.1275", "4.8750"


def money(cents):
    return f"{'-' if cents < 0 else ''}{abs(cents) // 100}.{abs(cents) % 100:02}"


def draw_rates(rng, month):
    """Returns the rows for the pool, under "", and for each subsidiary, as {date: (lending, borrowing)}."""
    first = datetime.date.fromisoformat(f"{month}-01")

    def dates(count, earliest):
        return [str(first + datetime.timedelta(n)) for n in rng.sample(range(earliest, 40), count)]

    def fixed():
        return rng.choice([LENDING, BORROWING, f"{Decimal(rng.randint(-9999, 99999)) / 10000}"]) + "%"

    def own():
        return rng.choice([fixed(), "pool", "Pool+0.25%", "POOL-4.0001%"])

    rates = {"": {date: (fixed(), fixed()) for date in dates(3000, -10000) + ["1999-01-01"]}}
    for n in range(SUBSIDIARIES):
        rates[f"S{n}"] = {date: (own(), own()) for date in dates(rng.choice([0, 1, 2, 5, 60]), -40)}
    return rates


def rates_on(rates, subsidiary, date):
    """Returns the lending and the borrowing rate, as the mail writes them."""

    def in_force(rows):
        return rows.get(max((start for start in rows if start <= date), default=None), ("pool", "pool"))

    def rate(own, pool):
        if own.lower().startswith("pool"):
            return Decimal(pool[:-1]) + Decimal(own[4:-1] or 0)
        return Decimal(own[:-1])

    pairs = zip(in_force(rates.get(subsidiary, {})), in_force(rates[""]))
    return tuple(f"{rate(own, pool):.4f}" for own, pool in pairs)


def rate_lines(pairs, month):
    starts = [at for at, pair in enumerate(pairs) if at == 0 or pair != pairs[at - 1]]
    lines = []
    for start, end in zip(starts, starts[1:] + [len(pairs)]):
        if len(starts) > 1:
            lines.append(f"From {month}-{start + 1:02} to {month}-{end:02}")
        lines.append(f"Lending rate, while you are owed: {pairs[start][0]}% a year")
        lines.append(f"Borrowing rate, while you owe: {pairs[start][1]}% a year")
    return lines


def model(opening, sweeps, pairs, month, days_in_year):
    """Returns the sheet's rows and the closing balance. Python's round is half-even."""
    rows = [["Opening", "", money(opening), "", ""]]
    balance, accrued = opening, 0
    for day, (lending, borrowing) in enumerate(pairs, 1):
        swept = sum(cents for swept_on, cents in sweeps if swept_on == day)
        balance += swept
        rate = lending if balance > 0 else borrowing
        interest = round(balance * Fraction(rate) / 100 / days_in_year)
        accrued += interest
        rows.append(
            [f"{month}-{day:02}", money(swept), money(balance), rate if balance else "", money(interest)]
        )
    net = sum(cents for _, cents in sweeps)
    closing = opening + net + accrued
    rows += [["Total", money(net), "", "", money(accrued)], ["Closing", "", money(closing), "", ""]]
    return rows, closing


def write_sweeps(rng, sweep_rows, other_banks):
    """Deals the rows out to sweeps.csv and the other banks' files, and returns all their names."""
    names = ["sweeps.csv"] + [f"bank{n}.csv" for n in range(other_banks)]
    for at, name in enumerate(names):
        columns = ["subsidiary", "date", "amount"]
        if at > 0:
            columns += rng.sample(["currency", "memo"], at % 3)
            rng.shuffle(columns)
        with open(name, "w", newline="") as file:
            writer = csv.DictWriter(file, columns, extrasaction="ignore", lineterminator="\n")
            writer.writeheader()
            writer.writerows({**row, "currency": "EUR", "memo": "ZBA, night"} for row in sweep_rows[at :: len(names)])
    return names


def check(month, days, days_in_year, options="", has_rates_file=False, other_banks=0):
    rng = random.Random(1)
    if has_rates_file:
        rates = draw_rates(rng, month)
        rate_rows = [(id, start, *pair) for id, rows in rates.items() for start, pair in rows.items()]
        rng.shuffle(rate_rows)
        with open("rates.csv", "w", newline="") as file:
            csv.writer(file).writerows([("subsidiary", "from", "lending", "borrowing"), *rate_rows])
        rate_options = "--rates rates.csv"
    else:
        rates = {"": {f"{month}-01": (f"{LENDING}%", f"{BORROWING}%")}}
        rate_options = f"--lending-rate {LENDING}% --borrowing-rate {BORROWING}%"

    balance_rows, sweep_rows, expected, held = [], [], {}, []
    for n in range(SUBSIDIARIES):
        scale = 10 ** rng.randint(0, 16)
        opening = rng.randint(-scale, scale)
        sweeps = [(day, rng.randint(-scale, scale)) for day in range(1, days + 1) for _ in range(ACCOUNTS)]
        pairs = [rates_on(rates, f"S{n}", f"{month}-{day:02}") for day in range(1, days + 1)]
        rows, closing = model(opening, sweeps, pairs, month, days_in_year)
        if n % 50 == 0:
            closing += rng.choice([-1, 1])
            held.append(f"S{n}:")
        else:
            expected[f"finance@s{n}.example"] = (f"Société {n}", rows, pairs)
        balance_rows.append(f"S{n},Société {n},finance@s{n}.example,{money(opening)},{money(closing)}\n")
        sweep_rows += [
            {"subsidiary": f"S{n}", "date": f"{month}-{day:02}", "amount": money(cents)} for day, cents in sweeps
        ]

    rng.shuffle(sweep_rows)
    with open("balances.csv", "w", encoding="utf-8") as file:
        file.writelines(["subsidiary,name,contact,opening,closing\n", *balance_rows])
    sweep_files = write_sweeps(rng, sweep_rows, other_banks)

    start = time.monotonic()
    result, relay = fake_relay.run(f"--security plain {options}", month=month, sweeps=sweep_files, rates=rate_options)
    print(f"{len(sweep_rows)} sweeps and {len(relay.mails)} mails in {time.monotonic() - start:.1f} s")

    assert (result.returncode, result.stderr) == (1, ""), result
    assert [line.split()[1] for line in result.stdout.splitlines() if line.startswith("held")] == held
    assert result.stdout.endswith("490 mailed, 10 held back, 0 unsent, 0 unsure\n")
    assert [recipients for recipients, _ in relay.mails] == [[contact] for contact in expected]
    for [contact], message in relay.mails:
        name, rows, pairs = expected[contact]
        assert message["To"] == contact and message["Subject"].endswith(f": {name}")
        [sheet] = message.iter_attachments()
        assert list(csv.reader(sheet.get_content().splitlines()))[1:] == rows, contact
        lines = message.get_body().get_content().splitlines()
        assert [line for line in lines if "%" in line or "From" in line] == rate_lines(pairs, month), contact
        body = {" ".join(line.replace(",", "").split()) for line in lines}
        assert body >= {
            f"{month}-01 to {month}-{days}",
            f"Opening balance EUR {rows[0][2]}",
            f"Net sweeps EUR {rows[-2][1]}",
            f"Accrued interest EUR {rows[-2][4]}",
            f"Closing balance EUR {rows[-1][2]}",
            f"Day count: actual/{days_in_year} with each day rounded half-even to the cent",
        }, contact


check("2027-01", 31, 360)
check("2028-02", 29, 365, "--day-count 365")  # A leap year has 365 days of interest too.
check("2027-12", 31, 360, has_rates_file=True)
check("2027-04", 30, 360, other_banks=11)
