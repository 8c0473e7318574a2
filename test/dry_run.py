#!/usr/bin/env python3
"""A dry run of the built program lists a month's statement, with no relay to talk to."""
import program

with open("balances.csv", "w") as file:
    file.write("subsidiary,name,contact,opening\nDE01,Alpha,ann@alpha.example,10000\n")
with open("sweeps.csv", "w") as file:
    file.write("subsidiary,date,amount\n")

result = program.run("--dry-run")
assert result.returncode == 0 and "DE01: closing 10028.00 " in result.stdout, result
