// No sweep file counts twice, and no other is taken for a repeat.
import sim
import server/scenarios { CommandResult, write_file }
import ./tool {
  Command, alpha_summary, beta_summary, mails_in_all, north, south, stopped, unbooked_balances,
  west, with_tool,
}

test "a file that's given twice stops the run, in its turn among the mistakes" with scenarios {
  twice = "already given as north.csv, so its sweeps would count twice"
  (banks, message) = each<(Str, Text)>(
    ("north north", "north.csv: {twice}"),
    ("north south west ./north", "./north.csv: {twice}"),
    ("west north west ./north east", "./north.csv: {twice}"),
    ("north north east", "north.csv: {twice}"),
    ("north east north", "east.csv: no such file or folder"),
  )
  with_tool(() => {
    write_file("b.csv", unbooked_balances)
    expect Command { banks, extra: each("", "--only FR01") }.run() == stopped(message)
    expect mails_in_all() == 0
  })
}

test "a copy of a bank's file stops the run" with scenarios {
  with_tool(() => {
    write_file("b.csv", unbooked_balances)
    write_file("copy.csv", north)
    expect Command { banks: "north south copy", extra: each("", "--dry-run") }.run()
      == stopped("copy.csv: already given as north.csv, so its sweeps would count twice")
    expect mails_in_all() == 0
  })
}

test "whenever a file is fetched again, it's refused if it's given twice, and no other is"
    with scenarios {
  longer = "{north}DE01,2027-02-20,5000.00\n"
  (before, after) = each<(Str, Str)>((north, north), (north, longer), (north, west), (west, north))
  last = each("north", "./north", "south")
  with_tool(() => {
    write_file("b.csv", unbooked_balances)
    for operation in 1..=30 {
      write_file("north.csv", after)
      if_late = Command { banks: "north west {last}", extra: "--dry-run" }.run()
      write_file("north.csv", before)
      if_early = Command { banks: "north west {last}", extra: "--dry-run" }.run()

      (result, fetched) = sim.pause_at_file_operation(
        operation,
        1m,
        () => Command { banks: "north west {last}", extra: "--dry-run" }.run(),
        _ => {
          for name in ["north.csv", "south.csv"] { scenarios.remove_file(name) }
          write_file("north.csv", after)
          write_file("south.csv", south)
        },
      )

      // It ends just as it would with the files from before, or with those from after.
      expect result == if_early or result == if_late
      if operation == 30 { expect fetched is none }  // So no operation was left out.
    }
  })
}

test "two files may have the same rows, and one with no sweeps may come twice" with scenarios {
  with_tool(() => {
    half = north.replace("-15000.00", "-7500.00")
    write_file("north.csv", half)
    write_file("south.csv", each(half.replace("\n", "\r\n"), "{half}\n", "\u{feff}{half}"))
    write_file("east.csv", west)
    write_file("s.csv", "subsidiary,date,amount\nDE01,2027-02-20,5000.00\n")
    expect Command { banks: "west north south s west east", extra: "--dry-run" }.run()
      == CommandResult {
        stdout: "ready   {alpha_summary}\nready   {beta_summary}\n2 ready, 0 held back\n",
      }
  })
}

test "files with a row in common both count, beside two with the same bare header" with scenarios {
  with_tool(() => {
    write_file("b.csv", unbooked_balances)
    shared_row = "subsidiary,date,amount\nDE01,2027-02-28,100.00\n"
    write_file("north.csv", shared_row)
    write_file("south.csv", "{shared_row}FR01,2027-02-01,1500.00\n")
    write_file("east.csv", "subsidiary,date,amount\n")
    write_file("west.csv", "subsidiary,date,amount\n")
    write_file(
      "bay.csv",
      "subsidiary,date,amount,ccy,memo 2\r\nFR01,2027-02-01,500.00,EUR,night\u{85}run ~ 2\r\n",
    )
    expect Command { banks: "north east south west bay", extra: "--dry-run" }.run()
      == CommandResult {
        stdout: """
          ready   DE01: closing 10228.02 (no booked figure), interest 28.02, to ann@alpha.example
          ready   FR01: closing -18100.80 (no booked figure), interest -100.80, to bob@beta.example
          2 ready, 0 held back

          """,
      }
  })
}
