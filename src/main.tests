// These tests run the real main on a simulated machine.
import server/scenarios { CommandResult, run_command, write_file }

const balances = """
  subsidiary,name,contact,opening,closing
  DE01,Alpha GmbH,ann@alpha.example,10000.00,-1.00
  FR01,Bêta SA,bob@beta.example,-20000.00,
  """

const sweeps = """
  subsidiary,date,amount
  DE01,2027-02-10,-15000.00
  DE01,2027-02-20,5000.00
  """

const usual_rates = "--lending-rate 3.6% --borrowing-rate 7.2%"
const alpha_summary = "DE01: closing -1.00 (as booked), interest -1.00, to ann@alpha.example"

const beta_summary =
  "FR01: closing -20112.00 (no booked figure), interest -112.00, to bob@beta.example"

fn with_tool(scene: fn()) {
  scenarios.run(main, autostart: false, files: [("b.csv", balances), ("s.csv", sweeps)], scene)
}

fn run_tool(extra: Str = "", rates: Str = usual_rates) -> CommandResult {
  run_command("--month 2027-02 --balances b.csv --sweeps s.csv {rates} {extra}")
}

test "lists each statement" with scenarios {
  with_tool(() => {
    expect run_tool() == CommandResult {
      stdout: "ready   {alpha_summary}\nready   {beta_summary}\n2 ready, 0 held back\n",
    }
  })
}

test "a statement that doesn't reconcile is held back, with the reason" with scenarios {
  (row, reason) = each(
    ("DE01,2027-02-28,0.01", "the books close at -1.00, but opening + sweeps + interest is -0.99"),
    ("DE01,2027-03-01,7", "its sweep of 7.00 on 2027-03-01 is outside the month"),
    ("DE01,2027-02-01,92233720368547758.07", "a figure is too large to work out"),
  )
  with_tool(() => {
    write_file("s.csv", "{sweeps}\n{row}")
    expect run_tool() == CommandResult {
      exit_code: 1,
      stdout: "held    DE01: {reason}\nready   {beta_summary}\n1 ready, 1 held back\n",
    }
  })
}

test "the day count and negative rates reach the interest" with scenarios {
  with_tool(() => {
    result = run_tool("--day-count 365", rates: "--lending-rate 1% --borrowing-rate -3.65%")
    expect result.stdout.contains("FR01: closing -19944.00 (no booked figure), interest 56.00")
  })
}

test "a bad rate or day count is refused" with scenarios {
  (rates, message) = each(
    ("--lending-rate 0.036 --borrowing-rate 7.2%", "such as 3.25%"),
    ("--lending-rate 3.60001% --borrowing-rate 7.2%", "such as 3.25%"),
    ("--lending-rate 3.6% --borrowing-rate 7.2% --day-count 366", "360 or 365"),
    ("--lending-rate 3.6% --borrowing-rate 7.2% --lending-rate 1%", "--lending-rate"),
  )
  with_tool(() => {
    result = run_tool(rates: rates)
    expect (result.exit_code, result.stdout) == (2, "")
    expect result.stderr.contains(message)
  })
}

test "a mistake in a file stops the whole run" with scenarios {
  with_tool(() => {
    write_file("s.csv", "{sweeps}\nFR1,2027-02-03,1")
    expect run_tool() == CommandResult {
      exit_code: 2,
      stderr: "pool-statements: s.csv, line 4: subsidiary \"FR1\" isn't in the balances file\n",
    }

    scenarios.remove_file("b.csv")
    expect run_tool()
      == CommandResult { exit_code: 2, stderr: "pool-statements: b.csv: no such file or folder\n" }
  })
}
