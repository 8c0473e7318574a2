#!/usr/bin/env python3
"""Replaces sweep files on a real disk, while the run waits for a named pipe that's given between them."""
import os
import signal
import subprocess
import tempfile

HEADER = "subsidiary,date,amount\n"


def fetch(name, *amounts):
    """Replaces the file as a download would. The disk may give its old inode to the next one."""
    with open("new", "w") as file:
        file.writelines([HEADER, *(f"DE01,2027-02-28,{amount}\n" for amount in amounts)])
    os.replace("new", name)


def start_afresh():
    os.chdir(tempfile.mkdtemp(dir=top))
    with open("balances.csv", "w") as file:
        file.write("subsidiary,name,contact,opening\nDE01,Alpha,ann@alpha.example,10000.00\n")
    os.mkfifo("slow.csv")
    fetch("north.csv", 100)
    fetch("south.csv", 7)
    os.symlink("north.csv", "symbolic.csv")
    os.link("north.csv", "hard.csv")


def run(last, meanwhile):
    """Calls `meanwhile` when north.csv has been read, and `last` hasn't."""
    command = f"""--month 2027-02 --balances balances.csv --sweeps north.csv --sweeps slow.csv --sweeps {last}
        --lending-rate 3.6% --borrowing-rate 7.2% --currency EUR
        --from treasury@group.example --relay 127.0.0.1:2525 --dry-run"""
    with subprocess.Popen(
        [os.environ["PROGRAM"], *command.split()], stdout=subprocess.PIPE, stderr=subprocess.PIPE, text=True
    ) as process:
        with open("slow.csv", "w") as pipe:
            meanwhile()
            pipe.write(HEADER)
        output, errors = process.communicate(timeout=60)
    return process.returncode, output, errors


signal.alarm(120)  # Opening the pipe would wait forever for a run that ended early.
top = os.getcwd()
for name in ["north.csv", "symbolic.csv", "hard.csv"]:
    for amounts in [[100], [100, 5], []]:
        start_afresh()
        result = run(name, lambda: fetch("north.csv", *amounts))
        message = f"pool-statements: {name}: already given as north.csv, so its sweeps would count twice\n"
        assert result == (2, "", message), result

# Two files that were never one both count, even if the second gets the first one's inode.
start_afresh()
os.remove("hard.csv")
result = run("south.csv", lambda: (fetch("north.csv", 100), fetch("south.csv", 7)))
assert result[0] == 0 and "DE01: closing 10135.01 " in result[1], result
