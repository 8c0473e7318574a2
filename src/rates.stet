// Which rates are in force for a subsidiary on a day.
import time { Date }
import ./interest { DaysInYear, Percent, Terms }

// Stands for the pool where a subsidiary's id would be. No subsidiary's id is empty.
pub const the_pool = ""

pub type Formula = fixed(Percent) | pool_plus(Percent)

// A row of the rates file.
pub data Change { subsidiary: Text, from: Date, lending: Formula, borrowing: Formula }
  where subsidiary != the_pool or (lending is :fixed(_) and borrowing is :fixed(_))

// The changes are sorted, so that a long history doesn't slow down each day of each loan.
pub type Schedule { pub readonly changes: List<Change>, pub readonly days_in_year: DaysInYear }
  claim are_unambiguous(@changes)
  claim every later in 0..@changes.size {
    every earlier in 0..later { key(@changes[earlier]) <= key(@changes[later]) }
  }

// Whether no two changes give different rates for one subsidiary, or the pool, on one date.
pub spec fn are_unambiguous(changes: [Change]) -> Bool {
  every one in changes {
    every other in changes {
      if one.subsidiary == other.subsidiary and one.from == other.from { one == other }
    }
  }
}

// The change that has begun by this date, and that no other for the same subsidiary has ended.
spec fn in_force(changes: [Change], subsidiary: Str, date: Date) -> Change? {
  changes.first_where(change => {
    change.subsidiary == subsidiary
      and change.from <= date
      and not changes.any(next => next.subsidiary == subsidiary and change.from < next.from <= date)
  })
}

// It's none before the pool has rates, and if a rate with its margin is too large to be a Percent.
pub spec fn terms_in_force(schedule: Schedule, id: Str, date: Date) -> Terms? {
  opaque
  pool = try in_force(schedule.changes, the_pool, date)
  own = in_force(schedule.changes, id, date) else pool
  Terms {
    lending: try rate_of(own.lending, pool.lending),
    borrowing: try rate_of(own.borrowing, pool.borrowing),
    days_in_year: schedule.days_in_year,
  }
}

spec fn rate_of(own: Formula, pool: Formula) -> Percent? {
  :fixed(base) = pool else return none
  units = match own {
    :fixed(rate) => rate.units
    :pool_plus(margin) => base.units + margin.units
  }

  if -(1 << 63) <= units < (1 << 63) { Percent.units(units) } else { none }
}

pub spec fn has_pool_rates(schedule: Schedule, date: Date) -> Bool {
  any change in schedule.changes { change.subsidiary == the_pool and change.from <= date }
}

// Neither the order of the changes nor another subsidiary's terms make any difference to mine.
pub proof fn only_mine_and_the_pools_count(a: Schedule, b: Schedule, id: Text, date: Date) {
  require a.days_in_year == b.days_in_year
  require every change: Change {
    if change.subsidiary == id or change.subsidiary == the_pool {
      a.changes.has(change) == b.changes.has(change)
    }
  }

  claim terms_in_force(a, id, date) == terms_in_force(b, id, date)

  same_in_force(a.changes, b.changes, id, date)
  same_in_force(a.changes, b.changes, the_pool, date)
}

proof fn same_in_force(a: [Change], b: [Change], subsidiary: Text, date: Date) {
  require are_unambiguous(a) and are_unambiguous(b)
  require every change in a { change.subsidiary != subsidiary or b.has(change) }
  require every change in b { change.subsidiary != subsidiary or a.has(change) }
  claim in_force(a, subsidiary, date) == in_force(b, subsidiary, date)
}

pub fn Schedule.new(changes: [Change], days_in_year: DaysInYear) -> Schedule {
  proved require are_unambiguous(changes)
  claim is_permutation(result.changes, changes) and result.days_in_year == days_in_year

  Schedule { changes: changes.sorted_by(change => key(change)), days_in_year }
}

// One pair of rates for everyone, from this date on.
pub fn Schedule.flat(terms: Terms, from: Date) -> Schedule {
  claim has_pool_rates(result, from) and result.days_in_year == terms.days_in_year
  claim every id: Text {
    every date: Date {
      if from <= date { terms_in_force(result, id, date) == terms }
    }
  }

  (lending, borrowing) = (Formula.fixed(terms.lending), Formula.fixed(terms.borrowing))
  Schedule([Change { subsidiary: the_pool, from, lending, borrowing }], terms.days_in_year)
}

pub fn Schedule.covers(self, date: Date) -> Bool {
  claim result == has_pool_rates(self, date)

  @latest(the_pool, date) is not none
}

// Returns none if a rate with its margin is too large to be a Percent.
pub fn Schedule.terms_on(self, id: Str, date: Date) -> Terms? {
  proved require has_pool_rates(self, date)
  claim result == terms_in_force(self, id, date)

  pool = @latest(the_pool, date) else panic("the pool has rates by this date")
  own = @latest(id, date) else pool
  Terms {
    lending: try own.lending.given(pool.lending),
    borrowing: try own.borrowing.given(pool.borrowing),
    days_in_year: @days_in_year,
  }
}

fn Schedule.latest(self, subsidiary: Str, date: Date) -> read Change? {
  claim result == in_force(@changes, subsidiary, date)

  end = @changes.partition_point(change => key(change) <= (subsidiary, date))
  change = try @changes[..end].last()
  if change.subsidiary == subsidiary { change } else { none }
}

fn key(change: Change) -> (Str, Date) { (change.subsidiary, change.from) }

fn Formula.given(self, pool: Formula) -> Percent? {
  :fixed(base) = pool else panic("the pool's own rates are fixed")
  match self {
    :fixed(rate) => rate
    :pool_plus(margin) => base.checked_add(margin)
  }
}

// The % sign is required, since 0.05 could mean either 5% or 0.05%.
pub data Rate { percent: Percent }

pub Rate is Shown {
  fn text(self) -> Text { "{@percent}%" }
}

pub Rate is FromText {
  misfit = "must be a percentage with up to four decimals, such as 3.25%"

  fn read(text: Str) -> Rate? {
    Rate { percent: try Percent.read(try text.strip_suffix("%")) }
  }
}
