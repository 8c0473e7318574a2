// A sweep file from each bank.
import server/scenarios { CommandResult, write_file }
import ./tool {
  Command, alpha_summary, balances, from_file, group_rates, mails_in_all, run_together, stopped,
  unbooked_balances, with_tool,
}

const beta_with_sweep =
  "FR01: closing 9958.00 (no booked figure), interest -42.00, to bob@beta.example"

test "a statement has the sweeps from every bank, in any order of the files" with scenarios {
  banks = each("north south", "south north", "west north south", "south north west")
  with_tool(() => {
    expect Command { banks, extra: "--dry-run" }.run() == CommandResult {
      stdout: "ready   {alpha_summary}\nready   {beta_with_sweep}\n2 ready, 0 held back\n",
    }
  })
}

test "several sweep files, one with just its header, go with a rates file" with scenarios {
  with_tool(() => {
    write_file("b.csv", unbooked_balances)
    write_file("r.csv", group_rates.lines()[..4].join("\n") + "\n")
    expect Command { banks: "south west north", rates: from_file, extra: "--dry-run" }.run()
      == CommandResult {
        stdout: """
          ready   DE01: closing 0.25 (no booked figure), interest 0.25, to ann@alpha.example
          ready   FR01: closing 9937.00 (no booked figure), interest -63.00, to bob@beta.example
          2 ready, 0 held back

          """,
      }
  })
}

test "the same amount on the same day at two banks counts twice" with scenarios {
  with_tool(() => {
    write_file("b.csv", balances.replace("-1.00", "20047.00"))
    write_file("north.csv", "subsidiary,date,amount,account\nDE01,2027-02-10,5000.00,N-1001\n")
    write_file(
      "south.csv",
      "subsidiary,date,amount,account\nDE01,2027-02-10,5000.00,S-77\nFR01,2027-02-01,2000.00,S-78\n",
    )
    expect Command { banks: "north south", extra: "--dry-run" }.run() == CommandResult {
      stdout: """
        ready   DE01: closing 20047.00 (as booked), interest 47.00, to ann@alpha.example
        ready   FR01: closing -18100.80 (no booked figure), interest -100.80, to bob@beta.example
        2 ready, 0 held back

        """,
    }
  })
}

test "the held line gives the first sweep outside the month, by file and then by line"
    with scenarios {
  (banks, first) =
    each(("south north", "250.00 on 2027-03-02"), ("north south", "100.00 on 2027-01-31"))
  with_tool(() => {
    write_file("b.csv", unbooked_balances)
    write_file("north.csv", "subsidiary,date,amount\nDE01,2027-01-31,100.00\n")
    write_file(
      "south.csv",
      "subsidiary,date,amount\nFR01,2027-02-15,30000.00\n"
        + "DE01,2027-03-02,250.00\nDE01,2027-03-01,75.00\n",
    )
    expect Command { banks, extra: "--dry-run" }.run() == CommandResult {
      exit_code: 1,
      stdout: "held    DE01: its sweep of {first} is outside the month\n"
        + "ready   {beta_with_sweep}\n1 ready, 1 held back\n",
    }
  })
}

test "a mistake in any bank's file stops the run, at that file's own line" with scenarios {
  (text, message) = each<(Str, Text)>(
    (
      "subsidiary,date,amount,currency\nDE01,2027-02-20,5000.00,EUR\nFR01,2027-02-15,30000.00,USD\n",
      "line 3: currency \"USD\" isn't the run's currency, EUR",
    ),
    (
      "DE01,2027-02-20,5000.00\n",
      "line 1: there is no column \"subsidiary\", and heading \"2027-02-20\" {run_together}",
    ),
    ("", "line 1: there is no column \"subsidiary\""),
  )
  banks = each("north south", "north south west", "south north")
  with_tool(() => {
    write_file("b.csv", unbooked_balances)
    write_file("south.csv", text)
    for extra in ["", "--only DE01", "--only DE01 --dry-run"] {
      expect Command { banks, extra }.run() == stopped("south.csv, {message}")
    }

    expect mails_in_all() == 0
  })
}

test "a bank's file that can't be read stops the run" with scenarios {
  with_tool(() => {
    scenarios.remove_file("south.csv")
    expect Command { banks: "north south", extra: each("", "--dry-run") }.run()
      == stopped("south.csv: no such file or folder")
    expect mails_in_all() == 0
  })
}

test "of several bad or missing files, the message is about the one given first" with scenarios {
  in_south = "south.csv, line 4: date \"2027-02-30\" isn't a date such as 2027-01-31"
  (banks, message) = each<(Str, Str)>(
    ("south north", in_south),
    ("north south", "north.csv, line 2: subsidiary \"ES01\" isn't in the balances file"),
    ("south east", in_south),
    ("west east south", "east.csv: no such file or folder"),
  )
  with_tool(() => {
    write_file("north.csv", "subsidiary,date,amount\nES01,2027-02-10,100.00\n")
    write_file(
      "south.csv",
      "subsidiary,date,amount\nDE01,2027-02-20,5000.00\n"
        + "FR01,2027-02-15,30000.00\nFR01,2027-02-30,1.00\n",
    )
    expect Command { banks, extra: each("", "--dry-run") }.run() == stopped(message)
    expect mails_in_all() == 0
  })
}
