// Runs the real main on a simulated machine, for the tests of whole runs.
import server/scenarios { Checkpoint, CommandResult, mail_relay_address, run_command, write_file }
import ../main

pub const balances = """
  subsidiary,name,contact,opening,closing
  DE01,Alpha GmbH,ann@alpha.example,10000.00,-1.00
  FR01,Bêta SA,bob@beta.example,-20000.00,

  """

// With no closing balances, nothing but the reading of the sweep file can stop a wrong statement.
pub const unbooked_balances = """
  subsidiary,name,contact,opening
  DE01,Alpha GmbH,ann@alpha.example,10000.00
  FR01,Beta SA,bob@beta.example,-20000.00

  """

pub const three_balances = "{unbooked_balances}IT01,Gamma SpA,gia@gamma.example,18000.00\n"

pub const sweeps = """
  subsidiary,date,amount
  DE01,2027-02-10,-15000.00
  DE01,2027-02-20,5000.00

  """

pub const north = "subsidiary,date,amount\nDE01,2027-02-10,-15000.00\n"

pub const south = """
  Date,Memo,Amount,Currency,Subsidiary
  2027-02-20,"top-up, week 8",5000.00,EUR,DE01
  2027-02-15,,30000.00,eur,FR01

  """

pub const west = "amount,subsidiary,date\n"

pub const group_rates = """
  subsidiary,from,lending,borrowing
  ,2026-11-01,3.6%,7.2%
  ,2027-02-15,1.8%,5.4%
  FR01,2027-01-01,pool,pool+1.8%
  IT01,2027-02-08,2%,9%
  IT01,2027-02-22,pool,pool

  """

// How the list gives the loans of `balances`, with `sweeps`.
pub const alpha_summary = "DE01: closing -1.00 (as booked), interest -1.00, to ann@alpha.example"

pub const beta_summary =
  "FR01: closing -20112.00 (no booked figure), interest -112.00, to bob@beta.example"

// The list for `unbooked_balances`, with `sweeps` and one of 500.00 for FR01 on 2027-02-11.
pub const unbooked_list = """
  ready   DE01: closing -1.00 (no booked figure), interest -1.00, to ann@alpha.example
  ready   FR01: closing -19610.20 (no booked figure), interest -110.20, to bob@beta.example
  2 ready, 0 held back

  """

// What the message says of a heading that belongs to a row.
pub const run_together =
  "reads as a date or an amount, so it may belong to a row: lines have to end in LF or CR LF"

pub const from_file = "--rates r.csv"

// Starts a machine that has these files. A test writes just the ones that it needs to differ.
pub fn with_tool(scene: fn()) {
  files: List<(Str, [u8])> = [
    ("b.csv", balances),
    ("s.csv", sweeps),
    ("r.csv", group_rates),
    ("north.csv", north),
    ("south.csv", south),
    ("west.csv", west),
  ]
  scenarios.run(main.main, autostart: false, files: files, scene)
}

pub data Command {
  month: Text = "2027-02",
  banks: Text = "s",  // Each word names a sweep file, without its .csv.
  rates: Text = "--lending-rate 3.6% --borrowing-rate 7.2%",
  currency: Text = "EUR",
  extra: Text = "",
  variables: Text = "",
}

pub fn Command.line(self) -> Text {
  sweep_files = @banks.words().map(bank => "--sweeps {bank}.csv").join(" ")
  "{@variables} --month {@month} --balances b.csv {sweep_files} {@rates} --currency {@currency} "
    + "--from treasury@group.example --relay {mail_relay_address("smtp")} {@extra}"
}

pub fn Command.run(self) -> CommandResult { run_command(@line()) }

// The result of a run that stops for a mistake in an option or a file.
pub fn stopped(message: Str) -> CommandResult {
  CommandResult { exit_code: 2, stderr: "pool-statements: {message}\n" }
}

pub fn mails_to(address: Str) -> Int { Checkpoint {}.outgoing_calls("MAIL {address}").size }
pub fn mails_in_all() -> Int { Checkpoint {}.outgoing_calls("MAIL").size }
