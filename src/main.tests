// Whole runs: who is mailed, and what the list says. The other rules' runs are in runs/.
import server/scenarios { CommandResult, checkpoint, mail_relay_address, set_peer, write_file }
import ./runs/tool {
  Command, alpha_summary, balances, beta_summary, mails_in_all, mails_to, stopped, sweeps,
  with_tool,
}

test "each contact gets their own statement, and nobody else's" with scenarios {
  with_tool(() => {
    since = checkpoint()
    expect Command {}.run() == CommandResult {
      stdout: "mailed  {alpha_summary}\nmailed  {beta_summary}\n"
        + "2 mailed, 0 held back, 0 unsent, 0 unsure\n",
    }

    expect (mails_to("ann@alpha.example"), mails_to("bob@beta.example"), mails_in_all())
      == (1, 1, 2)

    mail = since.outgoing_calls("MAIL bob@beta.example")[0]
    expect mail.header("subject") == "Intercompany loan statement for 2027-02: Bêta SA"
    expect mail.contains("you owe the pool EUR 20,112.00") and not mail.contains("Alpha")
  })
}

test "a dry run lists each statement, and mails nothing" with scenarios {
  with_tool(() => {
    expect Command { extra: "--dry-run" }.run() == CommandResult {
      stdout: "ready   {alpha_summary}\nready   {beta_summary}\n2 ready, 0 held back\n",
    }

    expect mails_in_all() == 0
  })
}

test "a statement that doesn't reconcile is held back, with the reason" with scenarios {
  (row, reason) = each(
    ("DE01,2027-02-28,0.01", "the books close at -1.00, but opening + sweeps + interest is -0.99"),
    ("DE01,2027-03-01,7", "its sweep of 7.00 on 2027-03-01 is outside the month"),
    ("DE01,2027-02-01,92233720368547758.07", "a figure is too large to work out"),
  )
  with_tool(() => {
    write_file("s.csv", "{sweeps}{row}\n")
    expect Command {}.run() == CommandResult {
      exit_code: 1,
      stdout: "held    DE01: {reason}\nmailed  {beta_summary}\n"
        + "1 mailed, 1 held back, 0 unsent, 0 unsure\n",
    }

    expect (mails_to("ann@alpha.example"), mails_in_all()) == (0, 1)
  })
}

test "held statements are listed first, and a booked balance of zero is checked" with scenarios {
  with_tool(() => {
    write_file(
      "b.csv",
      """
        subsidiary,name,contact,opening,closing
        DE01,Alpha GmbH,ann@alpha.example,10000.00,10028.00
        FR01,Beta SA,bob@beta.example,92233720368547758.07,
        IT01,Gamma SpA,gia@gamma.example,5000.00,0

        """,
    )
    write_file("s.csv", "subsidiary,date,amount\n")
    expect Command { extra: "--dry-run" }.run() == CommandResult {
      exit_code: 1,
      stdout: """
        held    FR01: a figure is too large to work out
        held    IT01: the books close at 0.00, but opening + sweeps + interest is 5014.00
        ready   DE01: closing 10028.00 (as booked), interest 28.00, to ann@alpha.example
        1 ready, 2 held back

        """,
    }
  })
}

test "a relay that can't be used is tried only once" with scenarios {
  with_tool(() => {
    _ = mail_relay_address("smtp")
    set_peer("smtp", :down)
    result = Command {}.run()
    expect result.exit_code == 3 and result.stdout.starts_with("unsent  DE01: ")
    expect result.stdout.ends_with(
      "unsent  FR01: not tried, since the relay can't be used\n"
        + "0 mailed, 0 held back, 2 unsent, 0 unsure\n"
    )
  })
}

test "whatever the relay does, the list is true and a held statement stays held" with scenarios {
  (behavior, exit_code, status, counts) = each<(scenarios.PeerResponse, Int, Str, Str)>(
    (:slow(9m), 1, "mailed", "2 mailed, 1 held back, 0 unsent, 0 unsure"),
    (:status(451), 3, "unsent", "0 mailed, 1 held back, 2 unsent, 0 unsure"),
    (:status(550), 3, "unsent", "0 mailed, 1 held back, 2 unsent, 0 unsure"),
    (:drop, 3, "unsure", "0 mailed, 1 held back, 0 unsent, 2 unsure"),
    (:stall, 3, "unsure", "0 mailed, 1 held back, 0 unsent, 2 unsure"),
  )
  with_tool(() => {
    write_file("b.csv", "{balances}IT01,Gamma,gia@gamma.example,0,0.01\n")
    _ = mail_relay_address("smtp")
    set_peer("smtp", behavior)
    result = Command {}.run()
    expect result.exit_code == exit_code and result.stdout.ends_with("{counts}\n")
    expect result.stdout.contains("{status}  DE01") and result.stdout.contains("{status}  FR01")

    expect mails_to("gia@gamma.example") == 0
    expect mails_to("ann@alpha.example") == if status == "unsent" { 0 } else { 1 }
  })
}

test "mailing stops when the list can't be written" with scenarios {
  with_tool(() => {
    process = scenarios.start_command(Command {}.line())
    process.close_output()
    expect process.wait_for_exit(1m) == 3
    expect mails_in_all() == 1
  })
}

test "once a held statement is mended, --only mails it and no others again" with scenarios {
  with_tool(() => {
    write_file("s.csv", "{sweeps}DE01,2027-02-20,5000.00\n")
    expect Command {}.run().exit_code == 1
    expect Command { extra: "--only DE01" }.run().exit_code == 1
    expect mails_to("ann@alpha.example") == 0

    write_file("s.csv", sweeps)
    expect Command { extra: "--only DE01 --only DE01" }.run() == CommandResult {
      stdout: "mailed  {alpha_summary}\n1 mailed, 0 held back, 0 unsent, 0 unsure\n",
    }

    expect (mails_to("ann@alpha.example"), mails_to("bob@beta.example")) == (1, 1)
  })
}

test "the list and --only keep an id as it's written" with scenarios {
  with_tool(() => {
    write_file(
      "b.csv",
      "subsidiary,name,contact,opening\nUK/01,Delta Ltd,una@delta.example,10000.00\n"
        + "UK_01,Echo Ltd,eve@echo.example,0.00\n",
    )
    write_file(
      "s.csv",
      "subsidiary,date,amount,currency\nUK/01,2027-02-15,10000.00,GBP\nUK_01,2027-02-15,1.00,GBP\n",
    )
    expect Command { currency: "GBP", extra: "--dry-run --only UK/01" }.run() == CommandResult {
      stdout: "ready   UK/01: closing 20042.00 (no booked figure), interest 42.00, "
        + "to una@delta.example\n1 ready, 0 held back\n",
    }
  })
}

test "--only refuses a subsidiary that isn't in the balances file" with scenarios {
  with_tool(() => {
    expect Command { extra: "--only DE01 --only FR1" }.run()
      == stopped("--only: subsidiary \"FR1\" isn't in the balances file")

    expect mails_in_all() == 0
  })
}
