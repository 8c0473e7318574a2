#!/usr/bin/env python3
"""Breaks the second of three mails at each stage, and sets the list beside what the relay got."""
import fake_relay

with open("balances.csv", "w") as file:
    file.write("subsidiary,name,contact,opening\n")
    file.writelines(f"{id},{id},finance@{id}.example,100\n" for id in "abc")
with open("sweeps.csv", "w") as file:
    file.write("subsidiary,date,amount\n")

REFUSALS = [b"421 closing\r\n", b"451 try later\r\n", b"554-no,\r\n554 never\r\n"]
UNCLEAR = [b"", b"nonsense\r\n", b"45", b"451-half of a reply\r\n", b"250-yes\r\n550 no\r\n"]


def check(stage, last_words, statuses, received):
    fault = fake_relay.Fault(2, stage, last_words)
    result, relay = fake_relay.run("--security plain", fault=fault)
    *lines, totals = result.stdout.splitlines()
    statuses = statuses.split()
    mailed, unsent, unsure = (statuses.count(word) for word in ["mailed", "unsent", "unsure"])

    seen = (fault, result)
    assert [line.split()[:2] for line in lines] == [[word, f"{id}:"] for word, id in zip(statuses, "abc")], seen
    assert totals == f"{mailed} mailed, 0 held back, {unsent} unsent, {unsure} unsure", seen
    assert (result.returncode, result.stderr) == (0 if mailed == 3 else 3, ""), seen
    assert [recipients for recipients, _ in relay.mails] == [[f"finance@{id}.example"] for id in received], seen


# Until the relay has the whole mail, it's unsent. If it broke before hearing of one, none follows.
for last_words in REFUSALS + UNCLEAR:
    for stage in ["greeting", "EHLO"]:
        check(stage, last_words, "mailed unsent unsent", received="a")
    for stage in ["MAIL", "RCPT", "DATA"]:
        check(stage, last_words, "mailed unsent mailed", received="ac")

# After that, only a clear refusal makes it unsent, and it's never sent again.
for last_words in REFUSALS:
    check("end", last_words, "mailed unsent mailed", received="abc")
for last_words in UNCLEAR + [b"250", b"299 odd\r\n", b"354 more\r\n"]:
    check("end", last_words, "mailed unsure mailed", received="abc")

# Nothing that comes after the acceptance takes it back.
for last_words in [b"", b"421 closing\r\n", b"nonsense\r\n"]:
    check("end", b"250 queued\r\n" + last_words, "mailed mailed mailed", received="abc")
