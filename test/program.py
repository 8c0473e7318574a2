"""The built program's command line, for the scripts. Each of them starts in an empty folder."""
import os
import subprocess

USUAL_RATES = "--lending-rate 3.6% --borrowing-rate 7.2%"


def command(options, month="2027-02", sweeps=("sweeps.csv",), rates=USUAL_RATES, port=None):
    """Returns the arguments for a run on balances.csv. With no port, nothing listens at the relay's."""
    return [
        os.environ["PROGRAM"],
        *f"--month {month} --balances balances.csv".split(),
        *(word for name in sweeps for word in ["--sweeps", name]),
        *f"{rates} --currency EUR --from treasury@group.example".split(),
        *f"--relay localhost:{port or os.environ['PORT']} {options}".split(),
    ]


def run(options, variables={}, input=None, **parts):
    """Runs `command(options, **parts)` with just these environment variables, and returns its result."""
    return subprocess.run(
        command(options, **parts), env=variables, input=input, capture_output=True, text=True, timeout=300
    )
