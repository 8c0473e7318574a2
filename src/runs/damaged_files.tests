// Files with a mistake, stray quotes, a cut or the wrong line ends.
import server/scenarios { CommandResult, write_file }
import ../samples { rates_header }
import ./tool {
  Command, balances, from_file, mails_in_all, run_together, stopped, sweeps, three_balances,
  unbooked_balances, unbooked_list, with_tool,
}

const cut_short =
  "the file may be cut short: lines have to end in LF or CR LF, and its last one doesn't"

test "a mistake in a file stops the whole run" with scenarios {
  with_tool(() => {
    write_file("s.csv", "{sweeps}FR1,2027-02-03,1\n")
    expect Command {}.run()
      == stopped("s.csv, line 4: subsidiary \"FR1\" isn't in the balances file")

    expect mails_in_all() == 0

    scenarios.remove_file("b.csv")
    expect Command {}.run() == stopped("b.csv: no such file or folder")
  })
}

test "three decimals stop the run only if the point may mark thousands" with scenarios {
  with_tool(() => {
    write_file(
      "s.csv",
      "subsidiary,date,amount\nDE01,2027-02-20,5000.000\nDE01,2027-02-10,-15.000\n",
    )
    expect Command { extra: "--dry-run" }.run() == stopped(
      "s.csv, line 3: amount \"-15.000\" isn't an amount that's clear, "
        + "since its point may mark thousands"
    )
  })
}

test "two stray quotes stop the run, and don't swallow a sweep" with scenarios {
  (text, line) = each(
    (
      "subsidiary,date,amount,memo\nDE01,2027-02-10,-15000.00,ZBA\n"
        + "FR01,2027-02-11,500.00,\"\nDE01,2027-02-20,5000.00,\"\n",
      3,
    ),
    (
      "subsidiary,date,amount,\"memo\nDE01,2027-02-10,-15000.00,ZBA\"\n"
        + "DE01,2027-02-20,5000.00,ZBA\n",
      1,
    ),
  )
  with_tool(() => {
    write_file("b.csv", unbooked_balances)
    write_file("s.csv", text)
    expect Command { extra: each("", "--dry-run", "--only DE01") }.run()
      == stopped("s.csv, line {line}: a cell has a line break, so a quote may be stray")

    expect mails_in_all() == 0
  })
}

test "a stray quote isn't blamed on a later row that has a quoted cell" with scenarios {
  between = each(1, 5000)
  with_tool(() => {
    write_file(
      "s.csv",
      "subsidiary,date,amount,memo\nDE01,2027-02-10,-15000.00,\"\n"
        + "DE01,2027-02-15,0.00,night\n".repeat(between)
        + "DE01,2027-02-20,5000.00,\"ZBA, night\"\n",
    )
    expect Command {}.run() == stopped("s.csv, line 2: there's text after a cell's closing quote")
  })
}

test "a cell on one line may hold commas and doubled quotes, with Windows line ends"
    with scenarios {
  with_tool(() => {
    write_file("b.csv", unbooked_balances)
    write_file(
      "s.csv",
      "subsidiary,date,amount,memo\r\nDE01,2027-02-10,-15000.00,\"ZBA, night\"\r\n\r\n"
        + "FR01,2027-02-11,500.00,\"\"\"\"\r\n"
        + "DE01,2027-02-20,5000.00,\"the \"\"main\"\" account\"\r\n",
    )
    expect Command { extra: "--dry-run" }.run() == CommandResult { stdout: unbooked_list }
  })
}

test "a file that breaks off in its last row stops the run" with scenarios {
  (name, text) = each(
    (
      "b.csv",
      "subsidiary,name,opening,closing,contact\nFR01,Beta SA,-20000.00,,bob@beta.example\n"
        + "DE01,Alpha GmbH,10000.00,10028.00,ann@alpha.exa",
    ),
    ("south.csv", "subsidiary,date,amount\r\nDE01,2027-02-20,5000.00\r\nDE01,2027-02-10,-150"),
    ("r.csv", "{rates_header},2027-01-01,3.6%,7.2%\nFR01,2027-01-01,pool,pool"),
  )
  with_tool(() => {
    write_file("b.csv", unbooked_balances)
    write_file("r.csv", "{rates_header},2027-01-01,3.6%,7.2%\n")
    write_file(name, text)
    expect Command { banks: "north south", rates: from_file, extra: each("", "--dry-run") }.run()
      == stopped("{name}, line 3: {cut_short}")
    expect mails_in_all() == 0
  })
}

test "a cut is reported before an earlier mistake, at the line where its row begins"
    with scenarios {
  with_tool(() => {
    write_file(
      "b.csv",
      "subsidiary,name,contact,opening\nDE01,Alpha GmbH,ann@alpha.example,n/a\n"
        + "FR01,\"Beta SA\n\",bob@beta.example,-200",
    )
    expect Command { extra: "--dry-run" }.run() == stopped("b.csv, line 3: {cut_short}")
  })
}

test "a file that's cut at any byte inside a line is reported as cut short" with scenarios {
  (name, whole) = each(
    ("b.csv", balances),
    ("s.csv", "\u{feff}subsidiary,date,memo,amount\r\nDE01,2027-02-10,\"5 €, 💶\",-15000.00\r\n"),
    ("r.csv", "{rates_header},2027-01-01,3.6%,7.2%\n\u{a0},2027-02-15,1.8%,5.4%\n"),
  )
  with_tool(() => {
    write_file("b.csv", three_balances)
    for size in 1..whole.size {
      kept = whole.bytes[..size]
      if kept.ends_with("\n") { continue }

      write_file(name, kept)
      line = kept.count(byte => byte == '\n') + 1
      expect Command { rates: from_file }.run() == stopped("{name}, line {line}: {cut_short}")
    }

    expect mails_in_all() == 0
  })
}

test "a file in another encoding isn't taken for one that's cut short" with scenarios {
  with_tool(() => {
    write_file("s.csv", concat(["subsidiary,date,amount,memo\nDE01,2027-02-10,1,", [0xe9], "\n"]))
    expect Command {}.run() == stopped("s.csv: it isn't UTF-8 text")
  })
}

test "a bank's file whose lines end in another character stops the run" with scenarios {
  separator = each("\u{85}", "\u{2028}", "\u{c}", "~")
  (last, message) =
    each<(Str, Text)>(("\n", "heading \"2027-02-10\" {run_together}"), (separator, cut_short))
  with_tool(() => {
    write_file("b.csv", unbooked_balances)
    write_file(
      "south.csv",
      "subsidiary,date,amount,memo{separator}DE01,2027-02-10,-15000.00,night{separator}"
        + "DE01,2027-02-20,5000.00,night{last}",
    )
    expect Command { banks: "north south" }.run() == stopped("south.csv, line 1: {message}")
    expect mails_in_all() == 0
  })
}
