// Reads the input files, reconciles every loan, mails the statements and lists the results.
import cli
import io
import settings
import system
import ./input_files { read_loans, read_schedule }
import ./letter { Letterhead }
import ./listing { Entry }
import ./options { BadInput, Options }
import ./rates { Schedule, has_pool_rates }
import ./relay { Delivery, Login, Relay }
import ./statement { Loans, Statement, are_by_id, follows, is_true_reason, reconciles }

const exit_held: u8 = 1
const exit_bad_input: u8 = 2
const exit_not_mailed: u8 = 3

type ListLost { message: Text }
type Tally { mailed: Int = 0, unsent: Int = 0, unsure: Int = 0 }

// The only way out to the network is with a Statement, and every Statement reconciles.
claim never uses network except [mail_statement]
claim never uses mail_statement except [issue_all]
claim never uses list_entry except [issue_all]
claim never uses issue_all except [run]

fn main() -> u8 {
  claim run.calls.size <= 1
  claim run called or cli.read<Options> failed _
  claim every run(_) returned exit_code { result == exit_code }
  claim if run failed BadInput(_) { result == 2 and issue_all never called }
  claim if run failed ListLost(_) { result == 3 }
  claim before run(options) {
    last cli.read<Options>(_, _, _, _, _) returned given and identical(given, options)
  }

  options = cli.read<Options>("pool-statements", reject_repeats: true) catch e {
    return cli.report(e)
  }

  run(options) catch e {
    match e {
      BadInput(bad) => report(exit_bad_input, bad.message)
      ListLost(lost) => report(exit_not_mailed, lost.message)
    }
  }
}

fn report(exit_code: u8, message: Str) -> u8 {
  io.report(exit_code, "pool-statements: {system.unquoted_line(message)}")
}

fn run(options: Options) -> u8 {
  // The loans in the analyst's files, or those that --only names, are issued once.
  claim issue_all.calls.size <= 1
  claim if succeeds { last issue_all returned result }
  claim before issue_all(loans, _, given, _) {
    identical(given, options)
      and last read_loans(named) returned in_files
      and identical(named, options)
      and are_selected(loans, in_files, options.only)
  }

  // The rates and the day count are the ones that the analyst gave.
  claim before issue_all(_, schedule, _, _) {
    last read_schedule(named, _) returned given
      and identical(named, options)
      and identical(given, schedule)
  }

  // The relay is the one that the analyst named, with the security that they chose.
  claim before issue_all(_, _, _, used) {
    identical(used.peer, options.relay) and used.security == options.security
  }

  relay = Relay { peer: options.relay, security: options.security, login: read_login(options) }
  loans = read_loans(options)
  schedule = read_schedule(options, loans)
  issue_all(select(loans, options.only), schedule, options, relay)
}

fn read_login(options: Options) -> Login? {
  user = settings.text("SMTP_USER") catch e { fail BadInput { message: "{e}" } }
  match (user, settings.secret("SMTP_PASSWORD")) {
    (none, none) => none
    (some(name), some(password)) => {
      if options.security is :plain {
        fail BadInput { message: "SMTP_PASSWORD is never sent with --security plain" }
      }

      Login { user: "{name}", password }
    }
    else => fail BadInput { message: "set both SMTP_USER and SMTP_PASSWORD, or neither" }
  }
}

// With no ids, selects every loan.
spec fn are_selected(selected: Loans, loans: Loans, ids: [Text]) -> Bool {
  every id: Text {
    selected.get(id) == if ids.is_empty() or ids.has(id) { loans.get(id) } else { none }
  }
}

fn select(take loans: Loans, ids: [Text]) -> Loans {
  claim if succeeds { are_selected(result, old loans, ids) }

  if ids.first_where(id => not loans.has(id)) is some(unknown) {
    fail BadInput { message: "--only: subsidiary \"{unknown}\" isn't in the balances file" }
  }

  if not ids.is_empty() { loans.retain((id, _) => ids.has(id)) }
  loans
}

spec fn is_as_asked(statement: Statement, options: Options, schedule: Schedule) -> Bool {
  statement.month == options.month and follows(statement, schedule)
}

spec fn is_listed(id: Str) -> Bool {
  any list_entry(entry) returned _ { entry.id() == id }
}

spec fn is_any_held() -> Bool {
  any list_entry(entry) returned _ { entry is :held(_, _) }
}

spec fn is_any_unmailed() -> Bool {
  any list_entry(entry) returned _ {
    entry is :delivered(_, delivery) and delivery is not :accepted
  }
}

spec fn is_tried(id: Str) -> Bool {
  any mail_statement(statement, _, _) returned _ { statement.loan.id == id }
}

spec fn is_true_delivery(statement: Statement, delivery: Delivery) -> Bool {
  (last mail_statement(tried, _, _) returned outcome and tried == statement and outcome == delivery)
    or (delivery is :not_sent(_)
      and mail_statement returned :unusable(_)
      and not is_tried(statement.loan.id))
}

// Reconciles, mails and lists each loan, and returns the exit code.
fn issue_all(loans: Loans, schedule: Schedule, options: Options, relay: Relay) -> u8 {
  proved require are_by_id(loans) and has_pool_rates(schedule, options.month.first_day())
  claim if options.dry_run { mail_statement never called }

  // What's mailed is one of these loans, with the month and the terms that the analyst gave.
  claim before mail_statement(statement, letterhead, _) {
    loans.get(statement.loan.id) == statement.loan
      and is_as_asked(statement, options, schedule)
      and letterhead.sender == options.from.address
      and letterhead.currency == options.currency
  }

  claim before mail_statement(_, _, used) { identical(used, relay) }

  // Nobody is mailed twice, or after being listed.
  claim before mail_statement(statement, _, _) {
    not is_tried(statement.loan.id) and not is_listed(statement.loan.id)
  }

  // An interrupted run leaves at most one mail unlisted.
  claim before mail_statement(_, _, _) {
    every mail_statement(earlier, _, _) returned _ { is_listed(earlier.loan.id) }
  }

  // Each subsidiary is listed once.
  claim before list_entry(entry) { loans.has(entry.id()) and not is_listed(entry.id()) }
  claim if succeeds {
    every id, _ in loans { is_listed(id) }
  }

  // What's listed is true. So a loan that reconciles is tried, unless the relay proved unusable.
  claim before list_entry(entry) {
    match entry {
      :held(loan, hold) => loans.get(loan.id) == loan
        and not reconciles(loan, options.month, schedule)
        and is_true_reason(hold, loan, options.month, schedule)
        and not is_tried(loan.id)
      :ready(statement) => options.dry_run
        and loans.get(statement.loan.id) == statement.loan
        and is_as_asked(statement, options, schedule)
      :delivered(statement, delivery) => is_true_delivery(statement, delivery)
    }
  }

  claim if succeeds {
    result == if is_any_unmailed() { 3 } else if is_any_held() { 1 } else { 0 }
  }

  statements = reconcile_all(loans, schedule, options)
  held = loans.size - statements.size

  if options.dry_run {
    for at, statement in statements {
      invariant every later in at..statements.size { not is_listed(statements[later].loan.id) }
      invariant every id, _ in loans {
        is_listed(id) or any later in at..statements.size { statements[later].loan.id == id }
      }

      list_entry(:ready(statement))
    }

    list("{statements.size} ready, {held} held back")
  } else {
    tally = mail_all(statements, options.letterhead(), relay)
    list("{tally.mailed} mailed, {held} held back, {tally.unsent} unsent, {tally.unsure} unsure")
    if tally.mailed < statements.size { return exit_not_mailed }
  }

  if held > 0 { exit_held } else { 0 }
}

spec fn are_distinct(statements: [Statement]) -> Bool {
  opaque
  every later in 0..statements.size {
    every earlier in 0..later { statements[earlier].loan.id != statements[later].loan.id }
  }
}

// Returns the statements that reconcile, and lists the others.
fn reconcile_all(loans: Loans, schedule: Schedule, options: Options) -> List<Statement> {
  proved require are_by_id(loans) and has_pool_rates(schedule, options.month.first_day())
  claim if succeeds {
    every statement in result {
      loans.get(statement.loan.id) == statement.loan and is_as_asked(statement, options, schedule)
    }
  }

  claim if succeeds { are_distinct(result) }
  claim if succeeds {
    (result.size < loans.size) == is_any_held() and not is_any_unmailed()
  }

  claim if succeeds {
    every statement in result { not is_listed(statement.loan.id) }
  }

  claim if succeeds {
    every id, _ in loans {
      is_listed(id) or result.any(statement => statement.loan.id == id)
    }
  }

  var statements = List<Statement>()
  spec var done = 0
  for _, loan in loans {
    invariant statements.size <= done and done + _rest.size() == loans.size
    invariant every statement in statements { not _rest.has(statement.loan.id) }
    invariant every list_entry(entry) returned _ { not _rest.has(entry.id()) }

    spec done += 1
    statements.push(statement.reconcile(loan, options.month, schedule)) catch hold {
      list_entry(:held(loan, hold))
    }
  }

  statements
}

// Lists each statement as soon as its fate is known, so that an interrupted run leaves a record.
fn mail_all(statements: [Statement], letterhead: Letterhead, relay: Relay) -> Tally {
  proved require are_distinct(statements)
  claim if succeeds {
    (result.mailed < statements.size) == is_any_unmailed() and not is_any_held()
  }

  claim if succeeds {
    every statement in statements { is_listed(statement.loan.id) }
  }

  var tally = Tally {}, is_usable = true
  for at, statement in statements {
    invariant every later in at..statements.size {
      not is_listed(statements[later].loan.id) and not is_tried(statements[later].loan.id)
    }

    invariant tally.mailed <= at

    // The count falls behind just when a mail is listed as unsent or unsure.
    invariant (tally.mailed < at) == is_any_unmailed() and not is_any_held()
    invariant is_usable or mail_statement returned :unusable(_)

    // Repeating a wrong password for every subsidiary could lock the account.
    delivery: Delivery = if is_usable {
      mail_statement(statement, letterhead, relay)
    } else {
      :not_sent("not tried, since the relay can't be used")
    }

    list_entry(:delivered(statement, delivery))
    if delivery is :unusable(_) { is_usable = false }
    match delivery {
      :accepted => tally.mailed += 1
      :not_sent(_) | :unusable(_) => tally.unsent += 1
      :unsure(_) => tally.unsure += 1
    }
  }

  tally
}

fn mail_statement(statement: Statement, letterhead: Letterhead, relay: Relay) -> Delivery {
  claim before Relay.deliver(_, mail) { letter.is_mail_for(mail, statement, letterhead) }
  claim before Relay.deliver(used, _) { identical(used, relay) }
  claim Relay.deliver.calls.size == 1 and last Relay.deliver returned result
  claim never uses network except [Relay.deliver]

  relay.deliver(letter.compose(statement, letterhead))
}

fn list_entry(entry: Entry) {
  claim if succeeds { io.printed() == "{entry.line()}\n".bytes }

  list(entry.line())
}

// The list is the only record of who was mailed, so the run stops if it can't be written.
fn list(line: Str) {
  claim if succeeds { io.printed() == "{line}\n".bytes }

  io.write_stdout("{line}\n") catch e {
    fail ListLost { message: "stopped, since this line couldn't be listed ({e}): {line}" }
  }
}
