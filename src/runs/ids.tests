// Which ids in the balances file are one subsidiary's.
import server/scenarios { CommandResult, write_file }
import ./tool { Command, stopped, with_tool }

test "a no-break space inside an id makes it another subsidiary's" with scenarios {
  with_tool(() => {
    write_file(
      "b.csv",
      "subsidiary,name,contact,opening\nDE01,\"Alpha, Inc.\n\",ann@alpha.example,10000.00\n"
        + "DE\u{a0}01,Beta SA,bob@beta.example,-20000.00\n",
    )
    write_file("s.csv", "subsidiary,date,amount\nDE\u{a0}01,2027-02-15,30000.00\n")
    expect Command { extra: "--dry-run" }.run() == CommandResult {
      stdout: """
        ready   DE01: closing 10028.00 (no booked figure), interest 28.00, to ann@alpha.example
        ready   DE\u{a0}01: closing 9958.00 (no booked figure), interest -42.00, to bob@beta.example
        2 ready, 0 held back

        """,
    }
  })
}

test "ids that differ only in case, the kind of space or an invisible character are one"
    with scenarios {
  with_tool(() => {
    write_file(
      "b.csv",
      "subsidiary,name,contact,opening\nDE 01,Alpha GmbH,ann@alpha.example,10000.00\n"
        + "d\u{200b}e\u{a0}01,Beta SA,bob@beta.example,-20000.00\n",
    )
    write_file("s.csv", "subsidiary,date,amount\n")
    expect Command { extra: "--dry-run" }.run()
      == stopped("b.csv, line 3: subsidiary \"d\u{200b}e\u{a0}01\" is listed twice")
  })
}
