// Rates that change, or differ by subsidiary.
import server/scenarios { CommandResult, checkpoint, write_file }
import ../samples { rates_header }
import ./tool { Command, from_file, mails_in_all, stopped, three_balances, with_tool }

test "a cut in mid-month reconciles with books that have it, and no others" with scenarios {
  with_tool(() => {
    write_file(
      "b.csv",
      """
        subsidiary,name,contact,opening,closing
        DE01,Alpha GmbH,ann@alpha.example,20000000.00,20053194.56
        FR01,Beta SA,bob@beta.example,20000000.00,20055972.36

        """,
    )
    write_file("s.csv", "subsidiary,date,amount\n")
    write_file("r.csv", "{rates_header},2027-01-01,3.25%,4.25%\n,2027-01-12,3.00%,4.00%\n")
    expect Command { month: "2027-01", rates: from_file, extra: "--dry-run" }.run()
      == CommandResult {
        exit_code: 1,
        stdout: """
          held    FR01: the books close at 20055972.36, but opening + sweeps + interest is 20053194.56
          ready   DE01: closing 20053194.56 (as booked), interest 53194.56, to ann@alpha.example
          1 ready, 1 held back

          """,
      }
  })
}

test "each subsidiary has the pool's rates, or its own terms" with scenarios {
  with_tool(() => {
    write_file("b.csv", three_balances)
    expect Command { rates: from_file, extra: "--dry-run" }.run() == CommandResult {
      stdout: """
        ready   DE01: closing 0.25 (no booked figure), interest 0.25, to ann@alpha.example
        ready   FR01: closing -20126.00 (no booked figure), interest -126.00, to bob@beta.example
        ready   IT01: closing 18032.90 (no booked figure), interest 32.90, to gia@gamma.example
        3 ready, 0 held back

        """,
    }

    // With --only, the others' rows are still known, and don't reach this mail.
    since = checkpoint()
    expect Command { rates: from_file, extra: "--only FR01" }.run().exit_code == 0
    expect mails_in_all() == 1

    mail = since.outgoing_calls("MAIL bob@beta.example")[0]
    expect mail.contains("From 2027-02-15 to 2027-02-28") and not mail.contains("2.0000%")
  })
}

test "rows of rates come in any order, from before and after the month" with scenarios {
  with_tool(() => {
    write_file("b.csv", three_balances)
    write_file("s.csv", "subsidiary,date,amount\nDE01,2027-02-28,-46500.00\n")
    write_file(
      "r.csv",
      " Borrowing ,FROM,lending,subsidiary\r\n99%,2027-03-01,99%,\r\n7.3%,2027-02-28,3.65%,\r\n\r\n"
        + "50%,2025-06-01,50%,FR01\r\n Pool-3.65% ,2027-02-01,1%, FR01 \r\n"
        + "10.95%,2026-12-31,7.3%,\r\n80%,2024-01-01,80%,\r\n"
        + "pool,2026-01-01,POOL-10.95%,IT01\r\n60%,2027-03-01,60%,DE01\r\n",
    )
    expect Command { rates: from_file, extra: "--dry-run --day-count 365" }.run() == CommandResult {
      stdout: """
        ready   DE01: closing -36453.30 (no booked figure), interest 46.70, to ann@alpha.example
        ready   FR01: closing -20110.00 (no booked figure), interest -110.00, to bob@beta.example
        ready   IT01: closing 17947.80 (no booked figure), interest -52.20, to gia@gamma.example
        3 ready, 0 held back

        """,
    }
  })
}

test "a margin is added before the day's interest is rounded" with scenarios {
  with_tool(() => {
    write_file(
      "b.csv",
      """
        subsidiary,name,contact,opening
        DE01,Alpha GmbH,ann@alpha.example,100.00
        FR01,Beta SA,bob@beta.example,100.00
        IT01,Gamma SpA,gia@gamma.example,-100.00

        """,
    )
    write_file("s.csv", "subsidiary,date,amount\n")
    write_file(
      "r.csv",
      "{rates_header},2027-02-01,1.8%,3.6%\n"
        + "FR01,2027-02-01,pool+1.8%,pool\nIT01,2027-02-01,pool,pool+1.8%\n",
    )
    expect Command { rates: from_file, extra: "--dry-run" }.run() == CommandResult {
      stdout: """
        ready   DE01: closing 100.00 (no booked figure), interest 0.00, to ann@alpha.example
        ready   FR01: closing 100.28 (no booked figure), interest 0.28, to bob@beta.example
        ready   IT01: closing -100.56 (no booked figure), interest -0.56, to gia@gamma.example
        3 ready, 0 held back

        """,
    }
  })
}

test "a mistake in the rates file stops the whole run" with scenarios {
  no_pool_row = "r.csv: no pool row is in force on 2027-02-01, the month's first day"
  (rows, message) = each<(Str, Str)>(
    (",2027-02-02,3.6%,7.2%\nDE01,2027-01-01,2%,9%\n", no_pool_row),
    ("", no_pool_row),
    (
      "FR01,2026-05-01,2%,9%\n,2026-11-01,3.6%,7.2%\nFR01,2026-05-01,2%,9%\n",
      "r.csv, line 4: subsidiary \"FR01\" has two rows from 2026-05-01",
    ),
    (
      ",2026-11-01,3.6%,7.2%\nFR1,2027-01-01,pool,pool+1.8%\n",
      "r.csv, line 3: subsidiary \"FR1\" isn't in the balances file",
    ),
  )
  with_tool(() => {
    write_file("b.csv", three_balances)
    write_file("r.csv", "{rates_header}{rows}")
    expect Command { rates: from_file, extra: each("", "--dry-run", "--dry-run --only DE01") }.run()
      == stopped(message)
    expect mails_in_all() == 0
  })
}

test "a heading that reads as an amount is just an unknown column in the rates file"
    with scenarios {
  with_tool(() => {
    write_file("r.csv", "subsidiary,from,lending,borrowing,2027\n,2027-01-01,3.6%,7.2%,\n")
    expect Command { rates: from_file, extra: "--dry-run" }.run()
      == stopped("r.csv, line 1: unknown column \"2027\"")
  })
}
