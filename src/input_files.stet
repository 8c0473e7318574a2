// Reads the files that the command line names, in turn, and stops at the first mistake.
import cli
import io
import time { Date }
import ./inputs
import ./inputs/row_reader { Mistake, NotUtf8 }
import ./inputs/specs
import ./options { BadInput, Options }
import ./rates { Schedule, has_pool_rates, terms_in_force }
import ./repeats { RepeatCheck }
import ./statement { Loans, are_by_id }

pub fn read_loans(options: Options) -> Loans {
  claim if succeeds {
    any io.read(_, _) returned balances {
      was_read_as(options.balances, balances) and any texts: List<List<u8>> {
        texts.size == options.sweeps.size
          and (every at, file in options.sweeps {
            is_sweep_file(file, texts[at], options.currency)
          })
          and specs.are_loans_in(result, balances, texts)
          and has_no_copies(texts)
      }
    }
  }

  claim if succeeds { are_by_id(result) }

  var repeats = RepeatCheck(options.sweeps)
  var loans = read_file(options.balances, text => inputs.read_balances(text))
  spec var done: List<List<u8>> = []
  for at, file in options.sweeps {
    invariant are_by_id(loans) and done.size == at
    invariant every earlier in 0..at {
      is_sweep_file(options.sweeps[earlier], done[earlier], options.currency)
    }

    invariant any io.read(_, _) returned balances {
      was_read_as(options.balances, balances) and specs.are_loans_in(loans, balances, done)
    }

    invariant has_no_copies(done)
    invariant every text in done { specs.rows_in(text).is_empty() or repeats.has_counted(text) }

    turn = repeats.before_reading(at, file)

    // The text is handed back, so that it can be compared with later files without being copied.
    (has_sweeps, text) =
      read_file(file, text => (inputs.add_sweeps(edit loans, text, options.currency), text))
    spec done = done + [text]
    repeats.after_reading(turn, text, has_sweeps)
  }

  loans
}

// Whether these are all the bytes that a read of the file gave, and no line of them broke off.
spec fn was_read_as(file: cli.File, text: [u8]) -> Bool {
  (any io.read(path, _) returned found { path == file.path() and found == text })
    and not specs.ends_mid_line(text)
}

// Whether the file was read as this text, which keeps the rules of a sweep file.
spec fn is_sweep_file(file: cli.File, text: [u8], currency: [u8]) -> Bool {
  was_read_as(file, text) and specs.has_only_currency(text, currency) and specs.are_rows_lines(text)
}

// Whether no text that has sweeps comes twice.
spec fn has_no_copies(texts: [List<u8>]) -> Bool {
  every later in 0..texts.size {
    every earlier in 0..later {
      texts[earlier] != texts[later] or specs.rows_in(texts[later]).is_empty()
    }
  }
}

pub fn read_schedule(options: Options, loans: Loans) -> Schedule {
  claim if succeeds { has_pool_rates(result, options.month.first_day()) }
  claim if succeeds { result.days_in_year == options.day_count }
  claim if succeeds and options.rates is some(file) {
    any io.read(_, _) returned text {
      was_read_as(file, text)
        and specs.are_changes_in(result.changes, text)
        and specs.are_rows_lines(text)
    }
  }

  claim if options.rates is none { succeeds and has_given_rates(result, options) }

  first_day = options.month.first_day()
  file = options.rates
    else return Schedule.flat(options.terms() else panic("both rates are given"), first_day)

  schedule = Schedule(read_file(file, text => inputs.read_rates(text, loans)), options.day_count)
  if not schedule.covers(first_day) {
    fail BadInput {
      message: "{file.text()}: no pool row is in force on {first_day}, the month's first day",
    }
  }

  schedule
}

// Whether everyone has the command line's two rates, from the month's first day on.
spec fn has_given_rates(schedule: Schedule, options: Options) -> Bool {
  opaque
  every id: Text {
    every date: Date {
      if options.month.first_day() <= date {
        terms_in_force(schedule, id, date) is some(terms)
          and options.lending_rate?.percent == terms.lending
          and options.borrowing_rate?.percent == terms.borrowing
      }
    }
  }
}

// Hands the file's bytes to `parse`, and puts the file's name on any mistake.
fn read_file<T: Owned>(file: cli.File, parse: fn(take List<u8>) -> T fails Mistake | NotUtf8) -> T {
  parse(io.read(file.path())) catch e {
    message = match e {
      io.Error(unreadable) => "{unreadable.unquoted()}"
      NotUtf8(_) => "{io.error(file.path(), :not_utf8).unquoted()}"
      Mistake(mistake) => "{file.text()}, line {mistake.line}: {mistake.message}"
    }

    fail BadInput { message }
  }
}
