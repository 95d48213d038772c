// What each size buys, over the whole record.
import fields
import ./jerrycan
import ./rainfall { Record, Year }
import ./sizes { Sizes }
import ./span { Span }
import ./spells
import ./tank { Day, Run, Start, Tank, Tap }
import ./verdict

// `days_saved` is against the next size down, and is none for the smallest.
pub data Summary {
  capacity: Int,
  is_sufficient: Bool,
  empty_days: Int,
  days_saved: Int?,
  failed_years: Int,
  longest_run: Int,
  jerrycans: Int,
}

pub Summary is fields.Fields

// The runs go from the smallest tank to the largest.
pub fn summarize(record: Record, runs: [Run]) -> List<Summary> {
  require runs.all(run => run.outcomes.size == record.rain.size)
  claim result.size == runs.size
  claim every at, row in result {
    row.capacity == runs[at].tank.capacity
      and row.is_sufficient == (every day in runs[at].outcomes { day.short == 0 })
      and row.empty_days == runs[at].outcomes.count(day => day.short > 0)
      and row.failed_years == failed_years(runs[at], record.years())
      and row.longest_run == longest_run(runs[at])
      and row.jerrycans == jerrycans(runs[at])
  }

  claim every at, row in result {
    row.days_saved == if at == 0 { none } else { some(result[at - 1].empty_days - row.empty_days) }
  }

  years = record.years()
  List.filled_by(runs.size, at => {
    run = runs[at]
    Summary {
      capacity: run.tank.capacity,
      is_sufficient: run.is_sufficient(),
      empty_days: run.empty_days,
      days_saved: if at == 0 { none } else { runs[at - 1].empty_days - run.empty_days },
      failed_years: failed_years(run, years),
      longest_run: longest_run(run),
      jerrycans: jerrycans(run),
    }
  })
}

fn failed_years(run: Run, years: [Year]) -> Int {
  require years.all(year => year.span.to <= run.outcomes.size)
  claim result == years.count(year => runs_dry_in(run, year.span))

  years.count(year => spells.shortfall(run, year.span) > 0)
}

spec fn runs_dry_in(run: Run, span: Span) -> Bool {
  any at, day in run.outcomes { span.from <= at < span.to and day.short > 0 }
}

fn longest_run(run: Run) -> Int {
  claim every spell in spells.empty_runs(run) { spell.length() <= result }
  claim result == 0 or any spell in spells.empty_runs(run) { spell.length() == result }
  claim (result == 0) == (run.empty_days == 0)

  spells.empty_runs(run).map(days => days.length()).max() else 0
}

fn jerrycans(run: Run) -> Int {
  claim (result - 1) * 20 < run.outcomes.sum(day => day.short) <= result * 20

  jerrycan.count_for(spells.shortfall(run, Span { from: 0, to: run.outcomes.size }))
}

// The brief's rules, as they reach the table that the family reads.
pub proof fn the_table_is_honest(
  record: Record,
  days: [Day],
  compared: Sizes,
  start: Start,
  tap: Tap,
) {
  require days.size == record.rain.size

  spec rows = summarize(record, compared.simulate(days, start, tap))
  spec least_size = verdict.judge(days, start, tap).least_size
  claim rows.size == compared.all.size
  claim every at, row in rows { row.capacity == compared.all[at] }

  // A size is called sufficient just when it never fails, and the headline agrees.
  claim every at, row in rows {
    row.is_sufficient == every day in 0..days.size {
      tank.outcome_on(days, Tank { capacity: compared.all[at], start, tap }, day).short == 0
    }
  }

  claim every row in rows {
    row.is_sufficient == (least_size is some(least) and row.capacity >= least)
  }

  claim every row in rows {
    row.is_sufficient == (row.empty_days == 0)
      and row.is_sufficient == (row.jerrycans == 0)
      and row.is_sufficient == (row.longest_run == 0)
  }

  prove every capacity in compared.all {
    tank.simulate(days, Tank { capacity, start, tap }).is_sufficient()
      == (least_size is some(least) and capacity >= least)
  } by {
    verdict.the_size_is_exact(days, Tank { capacity, start, tap })
  }
}

// No row shows more empty days than one above it, or more water to fetch.
pub proof fn a_larger_size_never_shows_worse(
  record: Record,
  days: [Day],
  compared: Sizes,
  start: Start,
  tap: Tap,
  smaller: Int,
  larger: Int,
) {
  require days.size == record.rain.size and 0 <= smaller < larger < compared.all.size

  spec runs = compared.simulate(days, start, tap)
  spec rows = summarize(record, runs)
  claim rows[smaller].capacity < rows[larger].capacity
  claim rows[larger].empty_days <= rows[smaller].empty_days
  claim rows[larger].jerrycans <= rows[smaller].jerrycans

  tank.a_larger_tank_is_never_worse(days, runs[smaller].tank, runs[larger].tank)
}
