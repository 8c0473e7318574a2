// The options and the login.
import server/scenarios { CommandResult, run_command, write_file }
import ./tool { Command, from_file, stopped, three_balances, with_tool }

test "the day count and negative rates reach the interest" with scenarios {
  with_tool(() => {
    result =
      Command { rates: "--lending-rate 1% --borrowing-rate -3.65%", extra: "--day-count 365" }.run()
    expect result.stdout.contains("FR01: closing -19944.00 (no booked figure), interest 56.00")
  })
}

test "a leap February has 29 days of interest, each 1/365 of a year's" with scenarios {
  with_tool(() => {
    write_file(
      "b.csv",
      "subsidiary,name,contact,opening\nDE01,Alpha GmbH,ann@alpha.example,150.00\n"
        + "FR01,Beta SA,bob@beta.example,250.00\nIT01,Gamma SpA,gia@gamma.example,-125.00\n",
    )
    write_file("s.csv", "subsidiary,date,amount\nIT01,2028-02-29,-50.00\n")
    rates = "--lending-rate -3.65% --borrowing-rate 7.3%"
    result = Command { month: "2028-02", rates, extra: "--day-count 365 --dry-run" }.run()
    expect result == CommandResult {
      stdout: """
        ready   DE01: closing 149.42 (no booked figure), interest -0.58, to ann@alpha.example
        ready   FR01: closing 249.42 (no booked figure), interest -0.58, to bob@beta.example
        ready   IT01: closing -175.60 (no booked figure), interest -0.60, to gia@gamma.example
        3 ready, 0 held back

        """,
    }
  })
}

test "a bad rate or day count is refused" with scenarios {
  (rates, message) = each(
    ("--lending-rate 0.036 --borrowing-rate 7.2%", "such as 3.25%"),
    ("--lending-rate 3.60001% --borrowing-rate 7.2%", "such as 3.25%"),
    ("--lending-rate 3.6% --borrowing-rate 7.2% --day-count 366", "360 or 365"),
    ("--lending-rate 3.6% --borrowing-rate 7.2% --lending-rate 1%", "--lending-rate"),
  )
  with_tool(() => {
    result = Command { rates }.run()
    expect (result.exit_code, result.stdout) == (2, "")
    expect result.stderr.contains(message)
  })
}

test "a run takes either --rates or both of the other rates" with scenarios {
  (lending, borrowing) = ("--lending-rate 3.6%", "--borrowing-rate 7.2%")
  given = each<Text>(
    "",
    lending,
    borrowing,
    "{from_file} {lending}",
    "{from_file} {borrowing}",
    "{from_file} {lending} {borrowing}",
  )
  with_tool(() => {
    write_file("b.csv", three_balances)
    expect Command { rates: given, extra: "--dry-run" }.run()
      == stopped("give either --rates, or both --lending-rate and --borrowing-rate (see --help)")
  })
}

test "a run needs a sweep file, and takes just one file of balances or rates" with scenarios {
  with_tool(() => {
    expect Command { banks: "", extra: "--dry-run" }.run()
      == stopped("--sweeps is needed (see --help)")
    expect Command { extra: "--balances b.csv" }.run()
      == stopped("--balances was given twice (see --help)")
    expect Command { rates: from_file, extra: from_file }.run()
      == stopped("--rates was given twice (see --help)")
  })
}

test "--help says that --sweeps can be repeated" with scenarios {
  with_tool(() => {
    help = run_command("--help").stdout  // It needs none of a Command's options.
    expect help.lines().any(line => line.contains("--sweeps") and line.contains("can be repeated"))
  })
}

test "half a login, or a login without TLS, is refused" with scenarios {
  (variables, message) = each(
    ("SMTP_USER=ann", "set both SMTP_USER and SMTP_PASSWORD, or neither"),
    ("SMTP_PASSWORD=x", "set both SMTP_USER and SMTP_PASSWORD, or neither"),
    ("SMTP_USER=ann SMTP_PASSWORD=x", "SMTP_PASSWORD is never sent with --security plain"),
  )
  with_tool(() => {
    expect Command { extra: "--security plain", variables }.run() == stopped(message)
  })
}
