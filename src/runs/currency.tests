// No sweep in another currency reaches a statement.
import server/scenarios { CommandResult, write_file }
import ./tool { Command, mails_in_all, stopped, unbooked_balances, unbooked_list, with_tool }

test "a sweep in yen stops a run in euros" with scenarios {
  with_tool(() => {
    write_file("b.csv", unbooked_balances)
    write_file(
      "s.csv",

      """
        subsidiary,date,amount,currency
        DE01,2027-02-10,-15000.00,EUR
        FR01,2027-02-10,3000000,JPY

        """,
    )
    expect Command { extra: each("", "--dry-run", "--only DE01") }.run()
      == stopped("s.csv, line 3: currency \"JPY\" isn't the run's currency, EUR")

    expect mails_in_all() == 0
  })
}

test "a currency cell may be blank, or the run's currency in any case" with scenarios {
  with_tool(() => {
    write_file("b.csv", unbooked_balances)
    write_file(
      "s.csv",
      " Currency ,subsidiary,date,amount\nEUR,DE01,2027-02-10,-15000.00\n"
        + " eur ,FR01,2027-02-11,500.00\n,DE01,2027-02-20,5000.00\n",
    )
    expect Command { extra: "--dry-run" }.run() == CommandResult { stdout: unbooked_list }
  })
}

test "a run in dollars stops for a sweep in euros, or a second currency column" with scenarios {
  (text, message) = each(
    (
      "subsidiary,date,amount,CURRENCY\nDE01,2027-02-10,-15000.00,USD\nFR01,2027-02-11,500.00,EUR\n",
      "line 3: currency \"EUR\" isn't the run's currency, USD",
    ),
    (
      "subsidiary,date,amount,currency,Currency\nDE01,2027-02-10,-15000.00,USD,USD\n",
      "line 1: there is more than one column \"currency\"",
    ),
  )
  with_tool(() => {
    write_file("s.csv", text)
    expect Command { currency: "USD", extra: "--dry-run --only DE01" }.run()
      == stopped("s.csv, {message}")
  })
}

test "a heading that only looks like currency stops the run" with scenarios {
  text = each(
    "subsidiary,date,amount,Currency\u{a0}\nDE01,2027-02-28,1000000,JPY\n",
    "subsidiary,date,amount,\u{200b}currency\nDE01,2027-02-28,1000000,JPY\n",
    "\u{feff}\u{feff}currency,subsidiary,date,amount\nJPY,DE01,2027-02-28,1000000\n",
  )
  with_tool(() => {
    write_file("b.csv", unbooked_balances)
    write_file("s.csv", text)
    expect Command { extra: each("", "--dry-run") }.run() == stopped(
      "s.csv, line 1: a heading has a no-break space or an invisible character, so retype currency"
    )
    expect mails_in_all() == 0
  })
}
