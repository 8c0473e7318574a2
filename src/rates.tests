import ./samples { change, date_of, february, group_changes }

test "a change is in force from its date until the next for the same subsidiary" {
  schedule = Schedule(each(group_changes(), group_changes().reversed()), 365)
  (id, date, lending, borrowing) = each<(Str, Str, Percent, Percent)>(
    ("DE01", "2027-02-14", 3.6, 7.2),
    ("DE01", "2027-02-15", 1.8, 5.4),
    ("DE01", "9999-12-31", 1.8, 5.4),
    ("FR01", "2026-12-31", 3.6, 7.2),
    ("FR01", "2027-02-14", 3.6, 9),
    ("FR01", "2027-02-15", 1.8, 7.2),
    ("IT01", "2027-02-07", 3.6, 7.2),
    ("IT01", "2027-02-08", 2, 9),
    ("IT01", "2027-02-21", 2, 9),
    ("IT01", "2027-02-22", 1.8, 5.4),
  )
  expect schedule.terms_on(id, date_of(date)) == Terms { lending, borrowing, days_in_year: 365 }
}

test "only the pool's own changes cover a date" {
  schedule = Schedule(group_changes()[1..], 360)
  expect not schedule.covers(date_of("2027-02-14"))
  expect schedule.covers(date_of("2027-02-15"))
  expect not Schedule([], 360).covers(date_of("2027-02-15"))
}

test "a margin may make a rate negative, or too large to hold" {
  most = Percent.units(Int.max_value())
  schedule = Schedule(
    [
      change(the_pool, "2027-02-01", :fixed(0.0001), :fixed(0)),
      change("A", "2027-02-01", :pool_plus(-0.5), :pool_plus(most)),
      change("B", "2027-02-01", :pool_plus(most), :pool_plus(0)),
    ],
    360,
  )
  expect schedule.terms_on("A", february.first_day())
    == Terms { lending: -0.4999, borrowing: most, days_in_year: 360 }
  expect schedule.terms_on("B", february.first_day()) is none
}

// One id starts with another, since the schedule is sorted by id.
table Party | id: Str {
  pool      | ""
  short     | "A"
  long      | "AB"
  other     | "B"
}

type DayOffset = Int where -3 <= it <= 30
data Drawn { party: Party, offset: DayOffset, lending: (Bool, i16), borrowing: (Bool, i16) }

fn day_at(offset: Int) -> Date {
  february.first_day().plus_days(offset) else panic("it's near")
}

fn formula(party: Party, drawn: (Bool, i16)) -> Formula {
  percent = Percent.units(drawn.1)
  if drawn.0 and party is not :pool { :pool_plus(percent) } else { :fixed(percent) }
}

fn modeled(own: (Bool, i16), pool: (Bool, i16)) -> Percent {
  Percent.units(Int(own.1) + if own.0 { pool.1 } else { 0 })
}

// The model walks through the calendar, and keeps the last row that it has passed.
test "matches a simple model" (drawn: List<Drawn>) {
  var rows: List<Drawn> = []
  for row in drawn
      + [Drawn { party: :pool, offset: 0, lending: (false, 1), borrowing: (false, 2) }] {
    if not rows.any(had => (had.party, had.offset) == (row.party, row.offset)) { rows.push(row) }
  }

  changes = rows.map(row => Change {
    subsidiary: row.party.id,
    from: day_at(row.offset),
    lending: formula(row.party, row.lending),
    borrowing: formula(row.party, row.borrowing),
  })

  schedule = Schedule(changes, 360)
  for party in [Party.short, Party.long, Party.other] {
    var pool: Drawn? = none, own: Drawn? = none
    for offset in -3..28 {
      for row in rows {
        if row.offset == offset and row.party is :pool { pool = row }
        if row.offset == offset and row.party == party { own = row }
      }

      if offset < 0 { continue }
      base = pool else panic("the pool has a row on the first day")
      expect schedule.terms_on(party.id, day_at(offset)) == Terms {
        lending: modeled(own?.lending else (true, 0), base.lending),
        borrowing: modeled(own?.borrowing else (true, 0), base.borrowing),
        days_in_year: 360,
      }
    }
  }
}
