// Reads the input files, reconciles every loan, mails the statements and lists the results.
import cli
import io
import settings
import system
import ./inputs { Loans, Mistake }
import ./letter { Letterhead }
import ./listing { Entry }
import ./options { Options }
import ./relay { Delivery, Login, Relay }
import ./statement { Statement }

const exit_held: u8 = 1
const exit_bad_input: u8 = 2
const exit_not_mailed: u8 = 3

type BadInput { message: Text }
type ListLost { message: Text }
type Tally { mailed: Int = 0, unsent: Int = 0, unsure: Int = 0 }

// The only way out to the network is with a Statement, and every Statement reconciles.
claim never uses network except [mail_statement]
claim never uses mail_statement except [run]

fn main() -> u8 {
  claim run.calls.size <= 1
  claim before run(options) {
    last cli.read<Options>(_, _, _, _, _) returned given and identical(given, options)
  }

  options = cli.read<Options>("pool-statements", reject_repeats: true) catch e {
    return cli.report(e)
  }

  run(options) catch e {
    match e {
      BadInput(bad) => report(exit_bad_input, bad.message)
      ListLost(lost) => report(exit_not_mailed, lost.message)
    }
  }
}

fn report(exit_code: u8, message: Str) -> u8 {
  io.report(exit_code, "pool-statements: {system.unquoted_line(message)}")
}

// The list is the only record of who was mailed, so the run stops if it can't be written.
fn list(line: Str) {
  claim if succeeds { io.printed() == "{line}\n".bytes }

  io.write_stdout("{line}\n") catch e {
    fail ListLost { message: "stopped, since this line couldn't be listed ({e}): {line}" }
  }
}

fn list_entry(entry: Entry) {
  claim if succeeds { io.printed() == "{entry.line()}\n".bytes }

  list(entry.line())
}

spec fn is_as_asked(statement: Statement, options: Options) -> Bool {
  statement.month == options.month
    and statement.terms.lending == options.lending_rate.percent
    and statement.terms.borrowing == options.borrowing_rate.percent
    and statement.terms.days_in_year == options.day_count
}

fn run(options: Options) -> u8 {
  claim if options.dry_run { mail_statement never called }

  // What's mailed is a loan from the files, with the month and the terms that the analyst gave.
  claim before mail_statement(statement, letterhead, _) {
    last read_loans(_) returned loans
      and loans.get(statement.loan.id) == statement.loan
      and is_as_asked(statement, options)
      and letterhead.sender == options.from.address
      and letterhead.currency == options.currency
  }

  claim before read_loans(given) { identical(given, options) }

  relay = Relay { peer: options.relay, security: options.security, login: read_login(options) }
  loans = select(read_loans(options), options.only)
  statements = reconcile_all(loans, options)
  held = loans.size - statements.size

  if options.dry_run {
    for statement in statements { list_entry(:ready(statement)) }
    list("{statements.size} ready, {held} held back")
  } else {
    tally = mail_all(statements, options.letterhead(), relay)
    list("{tally.mailed} mailed, {held} held back, {tally.unsent} unsent, {tally.unsure} unsure")
    if tally.mailed < statements.size { return exit_not_mailed }
  }

  if held > 0 { exit_held } else { 0 }
}

fn read_login(options: Options) -> Login? {
  user = settings.text("SMTP_USER") catch e { fail BadInput { message: "{e}" } }
  match (user, settings.secret("SMTP_PASSWORD")) {
    (none, none) => none
    (some(name), some(password)) => {
      if options.security is :plain {
        fail BadInput { message: "SMTP_PASSWORD is never sent with --security plain" }
      }

      Login { user: "{name}", password }
    }
    else => fail BadInput { message: "set both SMTP_USER and SMTP_PASSWORD, or neither" }
  }
}

fn read_loans(options: Options) -> Loans {
  claim if succeeds {
    any io.read_text(first, _) returned balances {
      any io.read_text(second, _) returned sweeps {
        first == options.balances.path()
          and second == options.sweeps.path()
          and inputs.are_loans_in(result, balances, sweeps)
      }
    }
  }

  claim if succeeds { inputs.are_by_id(result) }

  var loans = read_file(options.balances, text => inputs.read_balances(text))
  read_file(options.sweeps, text => inputs.add_sweeps(edit loans, text))
  loans
}

fn read_file<T: Owned>(file: cli.File, parse: fn(Str) -> T fails Mistake) -> T {
  text = io.read_text(file.path()) catch e { fail BadInput { message: "{e.unquoted()}" } }
  parse(text) catch e {
    fail BadInput { message: "{file.text()}, line {e.line}: {e.message}" }
  }
}

// With no ids, selects every loan.
fn select(take loans: Loans, ids: [Text]) -> Loans {
  claim if succeeds {
    every id: Text {
      result.get(id) == if ids.is_empty() or ids.has(id) { (old loans).get(id) } else { none }
    }
  }

  if ids.first_where(id => not loans.has(id)) is some(unknown) {
    fail BadInput { message: "--only: subsidiary \"{unknown}\" isn't in the balances file" }
  }

  if not ids.is_empty() { loans.retain((id, _) => ids.has(id)) }
  loans
}

// Returns the statements that reconcile, and lists the others.
fn reconcile_all(loans: Loans, options: Options) -> List<Statement> {
  proved require inputs.are_by_id(loans)
  claim if succeeds {
    every statement in result {
      loans.get(statement.loan.id) == statement.loan and is_as_asked(statement, options)
    }
  }

  var statements = List<Statement>()
  for _, loan in loans {
    statements.push(statement.reconcile(loan, options.month, options.terms())) catch hold {
      list_entry(:held(loan, hold))
    }
  }

  statements
}

// Lists each statement as soon as its fate is known, so that an interrupted run leaves a record.
fn mail_all(statements: [Statement], letterhead: Letterhead, relay: Relay) -> Tally {
  var tally = Tally {}, is_usable = true
  for statement in statements {
    // Repeating a wrong password for every subsidiary could lock the account.
    delivery: Delivery = if is_usable {
      mail_statement(statement, letterhead, relay)
    } else {
      :not_sent("not tried, since the relay can't be used")
    }

    list_entry(:delivered(statement, delivery))
    if delivery is :unusable(_) { is_usable = false }
    match delivery {
      :accepted => tally.mailed += 1
      :not_sent(_) | :unusable(_) => tally.unsent += 1
      :unsure(_) => tally.unsure += 1
    }
  }

  tally
}

fn mail_statement(statement: Statement, letterhead: Letterhead, relay: Relay) -> Delivery {
  claim before Relay.deliver(_, mail) { letter.is_mail_for(mail, statement, letterhead) }
  claim Relay.deliver.calls.size == 1 and last Relay.deliver returned result
  claim never uses network except [Relay.deliver]

  relay.deliver(letter.compose(statement, letterhead))
}
