#!/usr/bin/env python3
"""On a real disk, no sweep file counts twice: by another name, as a copy, or if it's replaced during the run."""
import os
import shutil
import signal
import subprocess
import tempfile

import program

HEADER = "subsidiary,date,amount\n"


def fetch(name, *amounts):
    """Replaces the file as a download would. The disk may give its old inode to the next one."""
    with open("new", "w") as file:
        file.writelines([HEADER, *(f"DE01,2027-02-28,{amount}\n" for amount in amounts)])
    os.replace("new", name)


def start_afresh():
    os.chdir(tempfile.mkdtemp(dir=top))
    with open("balances.csv", "w") as file:
        file.write("subsidiary,name,contact,opening\nDE01,Alpha,ann@alpha.example,10000.00\n")
    os.mkfifo("slow.csv")
    fetch("north.csv", 100)
    fetch("south.csv", 7)
    os.symlink("north.csv", "symbolic.csv")
    os.link("north.csv", "hard.csv")


def run_and_wait_before(last, meanwhile):
    """Calls `meanwhile` while the run waits for a named pipe, which is between north.csv and `last`."""
    command = program.command("--dry-run", sweeps=["north.csv", "slow.csv", last])
    with subprocess.Popen(command, stdout=subprocess.PIPE, stderr=subprocess.PIPE, text=True) as process:
        with open("slow.csv", "w") as pipe:
            meanwhile()
            pipe.write(HEADER)
        output, errors = process.communicate(timeout=60)
    return subprocess.CompletedProcess(command, process.returncode, output, errors)


def expect_refused(result, name):
    message = f"pool-statements: {name}: already given as north.csv, so its sweeps would count twice\n"
    assert (result.returncode, result.stdout, result.stderr) == (2, "", message), result


def expect_both_counted(result):
    assert result.returncode == 0 and "DE01: closing 10135.01 " in result.stdout, result


signal.alarm(120)  # Opening the pipe would wait forever for a run that ended early.
top = os.getcwd()

# One file under two names is refused, and so is a copy.
start_afresh()
shutil.copy("north.csv", "copy.csv")
for name in ["symbolic.csv", "hard.csv", os.path.abspath("north.csv"), "copy.csv"]:
    expect_refused(program.run("--dry-run", sweeps=["north.csv", name]), name)

# A pipe is a file of its own.
with open("south.csv") as file:
    expect_both_counted(program.run("--dry-run", sweeps=["north.csv", "/dev/stdin"], input=file.read()))

# A file that's given twice is still refused if it's replaced in between.
for name in ["north.csv", "symbolic.csv", "hard.csv"]:
    for amounts in [[100], [100, 5], []]:
        start_afresh()
        expect_refused(run_and_wait_before(name, lambda: fetch("north.csv", *amounts)), name)

# Two files that were never one both count, even if the second gets the first one's inode.
start_afresh()
os.remove("hard.csv")
expect_both_counted(run_and_wait_before("south.csv", lambda: (fetch("north.csv", 100), fetch("south.csv", 7))))
