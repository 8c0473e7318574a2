import sim
import server/scenarios {
  CommandResult, checkpoint, mail_relay_address, run_command, set_peer, write_file,
}
import ./samples { rates_header }
import ./runs/tool {
  Command, alpha_summary, balances, beta_summary, from_file, group_rates, mails_in_all, mails_to,
  north, south, stopped, sweeps, three_balances, unbooked_balances, west, with_tool,
}

const beta_with_sweep =
  "FR01: closing 9958.00 (no booked figure), interest -42.00, to bob@beta.example"

const cut_short =
  "the file may be cut short: lines have to end in LF or CR LF, and its last one doesn't"

const run_together =
  "reads as a date or an amount, so it may belong to a row: lines have to end in LF or CR LF"

const unbooked_list = """
  ready   DE01: closing -1.00 (no booked figure), interest -1.00, to ann@alpha.example
  ready   FR01: closing -19610.20 (no booked figure), interest -110.20, to bob@beta.example
  2 ready, 0 held back

  """

test "each contact gets their own statement, and nobody else's" with scenarios {
  with_tool(() => {
    since = checkpoint()
    expect Command {}.run() == CommandResult {
      stdout: "mailed  {alpha_summary}\nmailed  {beta_summary}\n"
        + "2 mailed, 0 held back, 0 unsent, 0 unsure\n",
    }

    expect (mails_to("ann@alpha.example"), mails_to("bob@beta.example"), mails_in_all())
      == (1, 1, 2)

    mail = since.outgoing_calls("MAIL bob@beta.example")[0]
    expect mail.header("subject") == "Intercompany loan statement for 2027-02: Bêta SA"
    expect mail.contains("you owe the pool EUR 20,112.00") and not mail.contains("Alpha")
  })
}

test "a dry run lists each statement, and mails nothing" with scenarios {
  with_tool(() => {
    expect Command { extra: "--dry-run" }.run() == CommandResult {
      stdout: "ready   {alpha_summary}\nready   {beta_summary}\n2 ready, 0 held back\n",
    }

    expect mails_in_all() == 0
  })
}

test "a statement that doesn't reconcile is held back, with the reason" with scenarios {
  (row, reason) = each(
    ("DE01,2027-02-28,0.01", "the books close at -1.00, but opening + sweeps + interest is -0.99"),
    ("DE01,2027-03-01,7", "its sweep of 7.00 on 2027-03-01 is outside the month"),
    ("DE01,2027-02-01,92233720368547758.07", "a figure is too large to work out"),
  )
  with_tool(() => {
    write_file("s.csv", "{sweeps}{row}\n")
    expect Command {}.run() == CommandResult {
      exit_code: 1,
      stdout: "held    DE01: {reason}\nmailed  {beta_summary}\n"
        + "1 mailed, 1 held back, 0 unsent, 0 unsure\n",
    }

    expect (mails_to("ann@alpha.example"), mails_in_all()) == (0, 1)
  })
}

test "the day count and negative rates reach the interest" with scenarios {
  with_tool(() => {
    result =
      Command { rates: "--lending-rate 1% --borrowing-rate -3.65%", extra: "--day-count 365" }.run()
    expect result.stdout.contains("FR01: closing -19944.00 (no booked figure), interest 56.00")
  })
}

test "a bad rate or day count is refused" with scenarios {
  (rates, message) = each(
    ("--lending-rate 0.036 --borrowing-rate 7.2%", "such as 3.25%"),
    ("--lending-rate 3.60001% --borrowing-rate 7.2%", "such as 3.25%"),
    ("--lending-rate 3.6% --borrowing-rate 7.2% --day-count 366", "360 or 365"),
    ("--lending-rate 3.6% --borrowing-rate 7.2% --lending-rate 1%", "--lending-rate"),
  )
  with_tool(() => {
    result = Command { rates }.run()
    expect (result.exit_code, result.stdout) == (2, "")
    expect result.stderr.contains(message)
  })
}

test "a mistake in a file stops the whole run" with scenarios {
  with_tool(() => {
    write_file("s.csv", "{sweeps}FR1,2027-02-03,1\n")
    expect Command {}.run()
      == stopped("s.csv, line 4: subsidiary \"FR1\" isn't in the balances file")

    expect mails_in_all() == 0

    scenarios.remove_file("b.csv")
    expect Command {}.run() == stopped("b.csv: no such file or folder")
  })
}

test "a sweep in yen stops a run in euros" with scenarios {
  with_tool(() => {
    write_file("b.csv", unbooked_balances)
    write_file(
      "s.csv",

      """
        subsidiary,date,amount,currency
        DE01,2027-02-10,-15000.00,EUR
        FR01,2027-02-10,3000000,JPY

        """,
    )
    expect Command { extra: each("", "--dry-run", "--only DE01") }.run()
      == stopped("s.csv, line 3: currency \"JPY\" isn't the run's currency, EUR")

    expect mails_in_all() == 0
  })
}

test "a currency cell may be blank, or the run's currency in any case" with scenarios {
  with_tool(() => {
    write_file("b.csv", unbooked_balances)
    write_file(
      "s.csv",
      " Currency ,subsidiary,date,amount\nEUR,DE01,2027-02-10,-15000.00\n"
        + " eur ,FR01,2027-02-11,500.00\n,DE01,2027-02-20,5000.00\n",
    )
    expect Command { extra: "--dry-run" }.run() == CommandResult { stdout: unbooked_list }
  })
}

test "a run in dollars stops for a sweep in euros, or a second currency column" with scenarios {
  (text, message) = each(
    (
      "subsidiary,date,amount,CURRENCY\nDE01,2027-02-10,-15000.00,USD\nFR01,2027-02-11,500.00,EUR\n",
      "line 3: currency \"EUR\" isn't the run's currency, USD",
    ),
    (
      "subsidiary,date,amount,currency,Currency\nDE01,2027-02-10,-15000.00,USD,USD\n",
      "line 1: there is more than one column \"currency\"",
    ),
  )
  with_tool(() => {
    write_file("s.csv", text)
    expect Command { currency: "USD", extra: "--dry-run --only DE01" }.run()
      == stopped("s.csv, {message}")
  })
}

test "two stray quotes stop the run, and don't swallow a sweep" with scenarios {
  (text, line) = each(
    (
      "subsidiary,date,amount,memo\nDE01,2027-02-10,-15000.00,ZBA\n"
        + "FR01,2027-02-11,500.00,\"\nDE01,2027-02-20,5000.00,\"\n",
      3,
    ),
    (
      "subsidiary,date,amount,\"memo\nDE01,2027-02-10,-15000.00,ZBA\"\n"
        + "DE01,2027-02-20,5000.00,ZBA\n",
      1,
    ),
  )
  with_tool(() => {
    write_file("b.csv", unbooked_balances)
    write_file("s.csv", text)
    expect Command { extra: each("", "--dry-run", "--only DE01") }.run()
      == stopped("s.csv, line {line}: a cell has a line break, so a quote may be stray")

    expect mails_in_all() == 0
  })
}

test "a cell on one line may hold commas and doubled quotes, with Windows line ends"
    with scenarios {
  with_tool(() => {
    write_file("b.csv", unbooked_balances)
    write_file(
      "s.csv",
      "subsidiary,date,amount,memo\r\nDE01,2027-02-10,-15000.00,\"ZBA, night\"\r\n\r\n"
        + "FR01,2027-02-11,500.00,\"\"\"\"\r\n"
        + "DE01,2027-02-20,5000.00,\"the \"\"main\"\" account\"\r\n",
    )
    expect Command { extra: "--dry-run" }.run() == CommandResult { stdout: unbooked_list }
  })
}

test "a relay that can't be used is tried only once" with scenarios {
  with_tool(() => {
    _ = mail_relay_address("smtp")
    set_peer("smtp", :down)
    result = Command {}.run()
    expect result.exit_code == 3 and result.stdout.starts_with("unsent  DE01: ")
    expect result.stdout.ends_with(
      "unsent  FR01: not tried, since the relay can't be used\n"
        + "0 mailed, 0 held back, 2 unsent, 0 unsure\n"
    )
  })
}

test "whatever the relay does, the list is true and a held statement stays held" with scenarios {
  (behavior, exit_code, status, counts) = each<(scenarios.PeerResponse, Int, Str, Str)>(
    (:slow(9m), 1, "mailed", "2 mailed, 1 held back, 0 unsent, 0 unsure"),
    (:status(451), 3, "unsent", "0 mailed, 1 held back, 2 unsent, 0 unsure"),
    (:status(550), 3, "unsent", "0 mailed, 1 held back, 2 unsent, 0 unsure"),
    (:drop, 3, "unsure", "0 mailed, 1 held back, 0 unsent, 2 unsure"),
    (:stall, 3, "unsure", "0 mailed, 1 held back, 0 unsent, 2 unsure"),
  )
  with_tool(() => {
    write_file("b.csv", "{balances}IT01,Gamma,gia@gamma.example,0,0.01\n")
    _ = mail_relay_address("smtp")
    set_peer("smtp", behavior)
    result = Command {}.run()
    expect result.exit_code == exit_code and result.stdout.ends_with("{counts}\n")
    expect result.stdout.contains("{status}  DE01") and result.stdout.contains("{status}  FR01")

    expect mails_to("gia@gamma.example") == 0
    expect mails_to("ann@alpha.example") == if status == "unsent" { 0 } else { 1 }
  })
}

test "half a login, or a login without TLS, is refused" with scenarios {
  (variables, message) = each(
    ("SMTP_USER=ann", "set both SMTP_USER and SMTP_PASSWORD, or neither"),
    ("SMTP_PASSWORD=x", "set both SMTP_USER and SMTP_PASSWORD, or neither"),
    ("SMTP_USER=ann SMTP_PASSWORD=x", "SMTP_PASSWORD is never sent with --security plain"),
  )
  with_tool(() => {
    expect Command { extra: "--security plain", variables }.run() == stopped(message)
  })
}

test "once a held statement is mended, --only mails it and no others again" with scenarios {
  with_tool(() => {
    write_file("s.csv", "{sweeps}DE01,2027-02-20,5000.00\n")
    expect Command {}.run().exit_code == 1
    expect Command { extra: "--only DE01" }.run().exit_code == 1
    expect mails_to("ann@alpha.example") == 0

    write_file("s.csv", sweeps)
    expect Command { extra: "--only DE01 --only DE01" }.run() == CommandResult {
      stdout: "mailed  {alpha_summary}\n1 mailed, 0 held back, 0 unsent, 0 unsure\n",
    }

    expect (mails_to("ann@alpha.example"), mails_to("bob@beta.example")) == (1, 1)
  })
}

test "the list and --only keep an id as it's written" with scenarios {
  with_tool(() => {
    write_file(
      "b.csv",
      "subsidiary,name,contact,opening\nUK/01,Delta Ltd,una@delta.example,10000.00\n"
        + "UK_01,Echo Ltd,eve@echo.example,0.00\n",
    )
    write_file(
      "s.csv",
      "subsidiary,date,amount,currency\nUK/01,2027-02-15,10000.00,GBP\nUK_01,2027-02-15,1.00,GBP\n",
    )
    expect Command { currency: "GBP", extra: "--dry-run --only UK/01" }.run() == CommandResult {
      stdout: "ready   UK/01: closing 20042.00 (no booked figure), interest 42.00, "
        + "to una@delta.example\n1 ready, 0 held back\n",
    }
  })
}

test "--only refuses a subsidiary that isn't in the balances file" with scenarios {
  with_tool(() => {
    expect Command { extra: "--only DE01 --only FR1" }.run()
      == stopped("--only: subsidiary \"FR1\" isn't in the balances file")

    expect mails_in_all() == 0
  })
}

test "mailing stops when the list can't be written" with scenarios {
  with_tool(() => {
    process = scenarios.start_command(Command {}.line())
    process.close_output()
    expect process.wait_for_exit(1m) == 3
    expect mails_in_all() == 1
  })
}

test "a cut in mid-month reconciles with books that have it, and no others" with scenarios {
  with_tool(() => {
    write_file(
      "b.csv",
      """
        subsidiary,name,contact,opening,closing
        DE01,Alpha GmbH,ann@alpha.example,20000000.00,20053194.56
        FR01,Beta SA,bob@beta.example,20000000.00,20055972.36

        """,
    )
    write_file("s.csv", "subsidiary,date,amount\n")
    write_file("r.csv", "{rates_header},2027-01-01,3.25%,4.25%\n,2027-01-12,3.00%,4.00%\n")
    expect Command { month: "2027-01", rates: from_file, extra: "--dry-run" }.run()
      == CommandResult {
        exit_code: 1,
        stdout: """
          held    FR01: the books close at 20055972.36, but opening + sweeps + interest is 20053194.56
          ready   DE01: closing 20053194.56 (as booked), interest 53194.56, to ann@alpha.example
          1 ready, 1 held back

          """,
      }
  })
}

test "each subsidiary has the pool's rates, or its own terms" with scenarios {
  with_tool(() => {
    write_file("b.csv", three_balances)
    expect Command { rates: from_file, extra: "--dry-run" }.run() == CommandResult {
      stdout: """
        ready   DE01: closing 0.25 (no booked figure), interest 0.25, to ann@alpha.example
        ready   FR01: closing -20126.00 (no booked figure), interest -126.00, to bob@beta.example
        ready   IT01: closing 18032.90 (no booked figure), interest 32.90, to gia@gamma.example
        3 ready, 0 held back

        """,
    }

    // With --only, the others' rows are still known, and don't reach this mail.
    since = checkpoint()
    expect Command { rates: from_file, extra: "--only FR01" }.run().exit_code == 0
    expect mails_in_all() == 1

    mail = since.outgoing_calls("MAIL bob@beta.example")[0]
    expect mail.contains("From 2027-02-15 to 2027-02-28") and not mail.contains("2.0000%")
  })
}

test "rows of rates come in any order, from before and after the month" with scenarios {
  with_tool(() => {
    write_file("b.csv", three_balances)
    write_file("s.csv", "subsidiary,date,amount\nDE01,2027-02-28,-46500.00\n")
    write_file(
      "r.csv",
      " Borrowing ,FROM,lending,subsidiary\r\n99%,2027-03-01,99%,\r\n7.3%,2027-02-28,3.65%,\r\n\r\n"
        + "50%,2025-06-01,50%,FR01\r\n Pool-3.65% ,2027-02-01,1%, FR01 \r\n"
        + "10.95%,2026-12-31,7.3%,\r\n80%,2024-01-01,80%,\r\n"
        + "pool,2026-01-01,POOL-10.95%,IT01\r\n60%,2027-03-01,60%,DE01\r\n",
    )
    expect Command { rates: from_file, extra: "--dry-run --day-count 365" }.run() == CommandResult {
      stdout: """
        ready   DE01: closing -36453.30 (no booked figure), interest 46.70, to ann@alpha.example
        ready   FR01: closing -20110.00 (no booked figure), interest -110.00, to bob@beta.example
        ready   IT01: closing 17947.80 (no booked figure), interest -52.20, to gia@gamma.example
        3 ready, 0 held back

        """,
    }
  })
}

test "a margin is added before the day's interest is rounded" with scenarios {
  with_tool(() => {
    write_file(
      "b.csv",
      """
        subsidiary,name,contact,opening
        DE01,Alpha GmbH,ann@alpha.example,100.00
        FR01,Beta SA,bob@beta.example,100.00
        IT01,Gamma SpA,gia@gamma.example,-100.00

        """,
    )
    write_file("s.csv", "subsidiary,date,amount\n")
    write_file(
      "r.csv",
      "{rates_header},2027-02-01,1.8%,3.6%\n"
        + "FR01,2027-02-01,pool+1.8%,pool\nIT01,2027-02-01,pool,pool+1.8%\n",
    )
    expect Command { rates: from_file, extra: "--dry-run" }.run() == CommandResult {
      stdout: """
        ready   DE01: closing 100.00 (no booked figure), interest 0.00, to ann@alpha.example
        ready   FR01: closing 100.28 (no booked figure), interest 0.28, to bob@beta.example
        ready   IT01: closing -100.56 (no booked figure), interest -0.56, to gia@gamma.example
        3 ready, 0 held back

        """,
    }
  })
}

test "a mistake in the rates file stops the whole run" with scenarios {
  no_pool_row = "r.csv: no pool row is in force on 2027-02-01, the month's first day"
  (rows, message) = each<(Str, Str)>(
    (",2027-02-02,3.6%,7.2%\nDE01,2027-01-01,2%,9%\n", no_pool_row),
    ("", no_pool_row),
    (
      "FR01,2026-05-01,2%,9%\n,2026-11-01,3.6%,7.2%\nFR01,2026-05-01,2%,9%\n",
      "r.csv, line 4: subsidiary \"FR01\" has two rows from 2026-05-01",
    ),
    (
      ",2026-11-01,3.6%,7.2%\nFR1,2027-01-01,pool,pool+1.8%\n",
      "r.csv, line 3: subsidiary \"FR1\" isn't in the balances file",
    ),
  )
  with_tool(() => {
    write_file("b.csv", three_balances)
    write_file("r.csv", "{rates_header}{rows}")
    expect Command { rates: from_file, extra: each("", "--dry-run", "--dry-run --only DE01") }.run()
      == stopped(message)
    expect mails_in_all() == 0
  })
}

test "a run takes either --rates or both of the other rates" with scenarios {
  (lending, borrowing) = ("--lending-rate 3.6%", "--borrowing-rate 7.2%")
  given = each<Text>(
    "",
    lending,
    borrowing,
    "{from_file} {lending}",
    "{from_file} {borrowing}",
    "{from_file} {lending} {borrowing}",
  )
  with_tool(() => {
    write_file("b.csv", three_balances)
    expect Command { rates: given, extra: "--dry-run" }.run()
      == stopped("give either --rates, or both --lending-rate and --borrowing-rate (see --help)")
  })
}

test "a statement has the sweeps from every bank, in any order of the files" with scenarios {
  banks = each("north south", "south north", "west north south", "south north west")
  with_tool(() => {
    expect Command { banks, extra: "--dry-run" }.run() == CommandResult {
      stdout: "ready   {alpha_summary}\nready   {beta_with_sweep}\n2 ready, 0 held back\n",
    }
  })
}

test "several sweep files, one with just its header, go with a rates file" with scenarios {
  with_tool(() => {
    write_file("b.csv", unbooked_balances)
    write_file("r.csv", group_rates.lines()[..4].join("\n") + "\n")
    expect Command { banks: "south west north", rates: from_file, extra: "--dry-run" }.run()
      == CommandResult {
        stdout: """
          ready   DE01: closing 0.25 (no booked figure), interest 0.25, to ann@alpha.example
          ready   FR01: closing 9937.00 (no booked figure), interest -63.00, to bob@beta.example
          2 ready, 0 held back

          """,
      }
  })
}

test "the same amount on the same day at two banks counts twice" with scenarios {
  with_tool(() => {
    write_file("b.csv", balances.replace("-1.00", "20047.00"))
    write_file("north.csv", "subsidiary,date,amount,account\nDE01,2027-02-10,5000.00,N-1001\n")
    write_file(
      "south.csv",
      "subsidiary,date,amount,account\nDE01,2027-02-10,5000.00,S-77\nFR01,2027-02-01,2000.00,S-78\n",
    )
    expect Command { banks: "north south", extra: "--dry-run" }.run() == CommandResult {
      stdout: """
        ready   DE01: closing 20047.00 (as booked), interest 47.00, to ann@alpha.example
        ready   FR01: closing -18100.80 (no booked figure), interest -100.80, to bob@beta.example
        2 ready, 0 held back

        """,
    }
  })
}

test "the held line gives the first sweep outside the month, by file and then by line"
    with scenarios {
  (banks, first) =
    each(("south north", "250.00 on 2027-03-02"), ("north south", "100.00 on 2027-01-31"))
  with_tool(() => {
    write_file("b.csv", unbooked_balances)
    write_file("north.csv", "subsidiary,date,amount\nDE01,2027-01-31,100.00\n")
    write_file(
      "south.csv",
      "subsidiary,date,amount\nFR01,2027-02-15,30000.00\n"
        + "DE01,2027-03-02,250.00\nDE01,2027-03-01,75.00\n",
    )
    expect Command { banks, extra: "--dry-run" }.run() == CommandResult {
      exit_code: 1,
      stdout: "held    DE01: its sweep of {first} is outside the month\n"
        + "ready   {beta_with_sweep}\n1 ready, 1 held back\n",
    }
  })
}

test "a mistake in any bank's file stops the run, at that file's own line" with scenarios {
  (text, message) = each<(Str, Text)>(
    (
      "subsidiary,date,amount,currency\nDE01,2027-02-20,5000.00,EUR\nFR01,2027-02-15,30000.00,USD\n",
      "line 3: currency \"USD\" isn't the run's currency, EUR",
    ),
    (
      "DE01,2027-02-20,5000.00\n",
      "line 1: there is no column \"subsidiary\", and heading \"2027-02-20\" {run_together}",
    ),
    ("", "line 1: there is no column \"subsidiary\""),
  )
  banks = each("north south", "north south west", "south north")
  with_tool(() => {
    write_file("b.csv", unbooked_balances)
    write_file("south.csv", text)
    for extra in ["", "--only DE01", "--only DE01 --dry-run"] {
      expect Command { banks, extra }.run() == stopped("south.csv, {message}")
    }

    expect mails_in_all() == 0
  })
}

test "of several bad or missing files, the message is about the one given first" with scenarios {
  in_south = "south.csv, line 4: date \"2027-02-30\" isn't a date such as 2027-01-31"
  (banks, message) = each<(Str, Str)>(
    ("south north", in_south),
    ("north south", "north.csv, line 2: subsidiary \"ES01\" isn't in the balances file"),
    ("south east", in_south),
    ("west east south", "east.csv: no such file or folder"),
  )
  with_tool(() => {
    write_file("north.csv", "subsidiary,date,amount\nES01,2027-02-10,100.00\n")
    write_file(
      "south.csv",
      "subsidiary,date,amount\nDE01,2027-02-20,5000.00\n"
        + "FR01,2027-02-15,30000.00\nFR01,2027-02-30,1.00\n",
    )
    expect Command { banks, extra: each("", "--dry-run") }.run() == stopped(message)
    expect mails_in_all() == 0
  })
}

test "a bank's file that can't be read stops the run" with scenarios {
  with_tool(() => {
    scenarios.remove_file("south.csv")
    expect Command { banks: "north south", extra: each("", "--dry-run") }.run()
      == stopped("south.csv: no such file or folder")
    expect mails_in_all() == 0
  })
}

test "a file that's given twice stops the run, in its turn among the mistakes" with scenarios {
  twice = "already given as north.csv, so its sweeps would count twice"
  (banks, message) = each<(Str, Text)>(
    ("north north", "north.csv: {twice}"),
    ("north south west ./north", "./north.csv: {twice}"),
    ("north north east", "north.csv: {twice}"),
    ("north east north", "east.csv: no such file or folder"),
  )
  with_tool(() => {
    write_file("b.csv", unbooked_balances)
    expect Command { banks, extra: each("", "--only FR01") }.run() == stopped(message)
    expect mails_in_all() == 0
  })
}

test "two files may have the same rows, and one with no sweeps may come twice" with scenarios {
  with_tool(() => {
    half = north.replace("-15000.00", "-7500.00")
    write_file("north.csv", half)
    write_file("south.csv", each(half.replace("\n", "\r\n"), "{half}\n", "\u{feff}{half}"))
    write_file("east.csv", west)
    write_file("s.csv", "subsidiary,date,amount\nDE01,2027-02-20,5000.00\n")
    expect Command { banks: "west north south s west east", extra: "--dry-run" }.run()
      == CommandResult {
        stdout: "ready   {alpha_summary}\nready   {beta_summary}\n2 ready, 0 held back\n",
      }
  })
}

test "files with a row in common both count, beside two with the same bare header" with scenarios {
  with_tool(() => {
    write_file("b.csv", unbooked_balances)
    shared_row = "subsidiary,date,amount\nDE01,2027-02-28,100.00\n"
    write_file("north.csv", shared_row)
    write_file("south.csv", "{shared_row}FR01,2027-02-01,1500.00\n")
    write_file("east.csv", "subsidiary,date,amount\n")
    write_file("west.csv", "subsidiary,date,amount\n")
    write_file(
      "bay.csv",
      "subsidiary,date,amount,ccy,memo 2\r\nFR01,2027-02-01,500.00,EUR,night\u{85}run ~ 2\r\n",
    )
    expect Command { banks: "north east south west bay", extra: "--dry-run" }.run()
      == CommandResult {
        stdout: """
          ready   DE01: closing 10228.02 (no booked figure), interest 28.02, to ann@alpha.example
          ready   FR01: closing -18100.80 (no booked figure), interest -100.80, to bob@beta.example
          2 ready, 0 held back

          """,
      }
  })
}

test "a run needs a sweep file, and takes just one file of balances or rates" with scenarios {
  with_tool(() => {
    expect Command { banks: "", extra: "--dry-run" }.run()
      == stopped("--sweeps is needed (see --help)")
    expect Command { extra: "--balances b.csv" }.run()
      == stopped("--balances was given twice (see --help)")
    expect Command { rates: from_file, extra: from_file }.run()
      == stopped("--rates was given twice (see --help)")
  })
}

test "--help says that --sweeps can be repeated" with scenarios {
  with_tool(() => {
    help = run_command("--help").stdout  // It needs none of a Command's options.
    expect help.lines().any(line => line.contains("--sweeps") and line.contains("can be repeated"))
  })
}

test "a stray quote isn't blamed on a later row that has a quoted cell" with scenarios {
  between = each(1, 5000)
  with_tool(() => {
    write_file(
      "s.csv",
      "subsidiary,date,amount,memo\nDE01,2027-02-10,-15000.00,\"\n"
        + "DE01,2027-02-15,0.00,night\n".repeat(between)
        + "DE01,2027-02-20,5000.00,\"ZBA, night\"\n",
    )
    expect Command {}.run() == stopped("s.csv, line 2: there's text after a cell's closing quote")
  })
}

test "a file that breaks off in its last row stops the run" with scenarios {
  (name, text) = each(
    (
      "b.csv",
      "subsidiary,name,opening,closing,contact\nFR01,Beta SA,-20000.00,,bob@beta.example\n"
        + "DE01,Alpha GmbH,10000.00,10028.00,ann@alpha.exa",
    ),
    ("south.csv", "subsidiary,date,amount\r\nDE01,2027-02-20,5000.00\r\nDE01,2027-02-10,-150"),
    ("r.csv", "{rates_header},2027-01-01,3.6%,7.2%\nFR01,2027-01-01,pool,pool"),
  )
  with_tool(() => {
    write_file("b.csv", unbooked_balances)
    write_file("r.csv", "{rates_header},2027-01-01,3.6%,7.2%\n")
    write_file(name, text)
    expect Command { banks: "north south", rates: from_file, extra: each("", "--dry-run") }.run()
      == stopped("{name}, line 3: {cut_short}")
    expect mails_in_all() == 0
  })
}

test "a file that's cut at any byte inside a line is reported as cut short" with scenarios {
  (name, whole) = each(
    ("b.csv", balances),
    ("s.csv", "\u{feff}subsidiary,date,memo,amount\r\nDE01,2027-02-10,\"5 €, 💶\",-15000.00\r\n"),
    ("r.csv", "{rates_header},2027-01-01,3.6%,7.2%\n\u{a0},2027-02-15,1.8%,5.4%\n"),
  )
  with_tool(() => {
    write_file("b.csv", three_balances)
    for size in 1..whole.size {
      kept = whole.bytes[..size]
      if kept.ends_with("\n") { continue }

      write_file(name, kept)
      line = kept.count(byte => byte == '\n') + 1
      expect Command { rates: from_file }.run() == stopped("{name}, line {line}: {cut_short}")
    }

    expect mails_in_all() == 0
  })
}

test "a file in another encoding isn't taken for one that's cut short" with scenarios {
  with_tool(() => {
    write_file("s.csv", concat(["subsidiary,date,amount,memo\nDE01,2027-02-10,1,", [0xe9], "\n"]))
    expect Command {}.run() == stopped("s.csv: it isn't UTF-8 text")
  })
}

test "a heading that only looks like currency stops the run" with scenarios {
  text = each(
    "subsidiary,date,amount,Currency\u{a0}\nDE01,2027-02-28,1000000,JPY\n",
    "subsidiary,date,amount,\u{200b}currency\nDE01,2027-02-28,1000000,JPY\n",
    "\u{feff}\u{feff}currency,subsidiary,date,amount\nJPY,DE01,2027-02-28,1000000\n",
  )
  with_tool(() => {
    write_file("b.csv", unbooked_balances)
    write_file("s.csv", text)
    expect Command { extra: each("", "--dry-run") }.run() == stopped(
      "s.csv, line 1: a heading has a no-break space or an invisible character, so retype currency"
    )
    expect mails_in_all() == 0
  })
}

test "a bank's file whose lines end in another character stops the run" with scenarios {
  separator = each("\u{85}", "\u{2028}", "\u{c}", "~")
  (last, message) =
    each<(Str, Text)>(("\n", "heading \"2027-02-10\" {run_together}"), (separator, cut_short))
  with_tool(() => {
    write_file("b.csv", unbooked_balances)
    write_file(
      "south.csv",
      "subsidiary,date,amount,memo{separator}DE01,2027-02-10,-15000.00,night{separator}"
        + "DE01,2027-02-20,5000.00,night{last}",
    )
    expect Command { banks: "north south" }.run() == stopped("south.csv, line 1: {message}")
    expect mails_in_all() == 0
  })
}

test "a copy of a bank's file stops the run" with scenarios {
  with_tool(() => {
    write_file("b.csv", unbooked_balances)
    write_file("copy.csv", north)
    expect Command { banks: "north south copy", extra: each("", "--dry-run") }.run()
      == stopped("copy.csv: already given as north.csv, so its sweeps would count twice")
    expect mails_in_all() == 0
  })
}

test "whenever a file is fetched again, it's refused if it's given twice, and no other is"
    with scenarios {
  longer = "{north}DE01,2027-02-20,5000.00\n"
  (before, after) = each<(Str, Str)>((north, north), (north, longer), (north, west), (west, north))
  last = each("north", "./north", "south")
  with_tool(() => {
    write_file("b.csv", unbooked_balances)
    for operation in 1..=30 {
      write_file("north.csv", after)
      if_late = Command { banks: "north west {last}", extra: "--dry-run" }.run()
      write_file("north.csv", before)
      if_early = Command { banks: "north west {last}", extra: "--dry-run" }.run()

      (result, fetched) = sim.pause_at_file_operation(
        operation,
        1m,
        () => Command { banks: "north west {last}", extra: "--dry-run" }.run(),
        _ => {
          for name in ["north.csv", "south.csv"] { scenarios.remove_file(name) }
          write_file("north.csv", after)
          write_file("south.csv", south)
        },
      )

      // It ends just as it would with the files from before, or with those from after.
      expect result == if_early or result == if_late
      if operation == 30 { expect fetched is none }  // So no operation was left out.
    }
  })
}
