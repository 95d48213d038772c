// What each size buys, over the whole record.
import fields
import ./rainfall { Record }
import ./spells
import ./tank { Run }
import ./words

// `days_saved` is against the next size down, and is none for the smallest.
pub data Summary {
  capacity: Int,
  is_sufficient: Bool,
  empty_days: Int,
  days_saved: Int?,
  failed_years: Int,
  longest_run: Int,
  jerrycans: Int,
}

pub Summary is fields.Fields

// The runs go from the smallest tank to the largest.
pub fn summarize(record: Record, runs: [Run]) -> List<Summary> {
  years = record.years()
  List.filled_by(runs.size, at => {
    run = runs[at]
    Summary {
      capacity: run.tank.capacity,
      is_sufficient: run.is_sufficient(),
      empty_days: run.empty_days,
      days_saved: if at == 0 { none } else { runs[at - 1].empty_days - run.empty_days },
      failed_years: years.count(year => spells.shortfall(run, year.span) > 0),
      longest_run: spells.empty_runs(run).map(days => days.length()).max() else 0,
      jerrycans: words.jerrycans(spells.shortfall(run, record.whole())),
    }
  })
}
