// Reads the input files, reconciles every loan, and lists the results.
import cli
import io
import system
import ./inputs { Loans, Mistake }
import ./listing
import ./options { Options }
import ./statement { Statement }

const exit_held: u8 = 1
const exit_bad_input: u8 = 2

type BadInput { message: Text }

fn main() -> u8 {
  options = cli.read<Options>("pool-statements", reject_repeats: true) catch e {
    return cli.report(e)
  }

  loans = read_loans(options) catch e {
    return io.report(exit_bad_input, "pool-statements: {system.unquoted_line(e.message)}")
  }

  statements = reconcile_all(loans, options)
  held = loans.size - statements.size
  for statement in statements { Console.print(listing.ready(statement)) }
  Console.print("{statements.size} ready, {held} held back")
  if held > 0 { exit_held } else { 0 }
}

fn read_loans(options: Options) -> Loans {
  var loans = read_file(options.balances, text => inputs.read_balances(text))
  read_file(options.sweeps, text => inputs.add_sweeps(edit loans, text))
  loans
}

fn read_file<T: Owned>(file: cli.File, parse: fn(Str) -> T fails Mistake) -> T {
  text = io.read_text(file.path()) catch e { fail BadInput { message: "{e.unquoted()}" } }
  parse(text) catch e {
    fail BadInput { message: "{file.text()}, line {e.line}: {e.message}" }
  }
}

// Returns the statements that reconcile, and lists the others.
fn reconcile_all(loans: Loans, options: Options) -> List<Statement> {
  var statements = List<Statement>()
  for _, loan in loans {
    statements.push(statement.reconcile(loan, options.month, options.terms())) catch hold {
      Console.print(listing.held(loan, hold))
    }
  }

  statements
}
