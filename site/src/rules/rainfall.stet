// A record of daily rain, with no days left out.
import json { Json }
import time { Date }
import ./span { Span }

// A hundred years.
pub const max_days = 36_525

// This leaves room for a whole record before the calendar ends.
pub const last_first_year = 9000

// The wettest day ever measured had 1,825 mm.
pub const max_millimeters = 2000

// Hundredths of a millimeter.
pub type Rain = Int where 0 <= it <= max_millimeters * 100

// Kenya's wettest days bring a few hundred millimeters, so 999 or more is a code, a year or a
// total. A paste can't give that much, though a record that's already saved may have it.
pub type Believable = Rain where it < 999 * 100

// Rain that has no real dates, such as made-up rain, is counted from the year 1, so that nobody
// takes its droughts for ones that happened.
pub const undated_start = Date { year: 1, month: 1, day: 1 }

// `missing_days` had no reading. They're in `rain` as dry days, and `gaps` has the runs of them.
// A record that was saved by an earlier version has the count alone.
pub data Record {
  first_date: Date,
  rain: List<Rain>,
  missing_days: Size = 0,
  gaps: List<Span> = [],
}
  where 1 <= rain.size <= max_days
    and first_date.year <= last_first_year
    and (gaps.is_empty() or are_runs_of_dry_days(gaps, rain, missing_days))

pub Record is Json

// The runs are in order, have a day between each two, and come to `total` days.
fn are_runs_of_dry_days(runs: [Span], rain: [Rain], total: Int) -> Bool {
  claim if result {
    every run in runs {
      run.to <= rain.size and every at in run.from..run.to { rain[at] == 0 }
    }
  }

  runs.sum(run => run.length()) == total
    and (every i in 1..runs.size { runs[i - 1].to < runs[i].from })
    and runs.all(run => {
      run.from < run.to <= rain.size and every at in run.from..run.to { rain[at] == 0 }
    })
}

pub data Year { number: Int, span: Span }

pub fn Record.whole(self) -> Span { Span { from: 0, to: @rain.size } }

pub fn Record.is_in_gap(self, at: Int) -> Bool { @gaps.any(gap => gap.has(at)) }

// It may have some and no gaps, if it was saved by an earlier version.
pub fn Record.has_missing_days(self) -> Bool { @missing_days > 0 }

// Some days had no reading, and the record doesn't say which.
pub fn Record.has_unplaced_days(self) -> Bool { @has_missing_days() and @gaps.is_empty() }

pub fn Record.date_of(self, at: Int) -> Date {
  claim time.days_between(@first_date, result) == at

  @first_date.plus_days(at) else panic("a record ends long before the calendar does")
}

// Where a date is in the record, or would be if the record reached it.
pub fn Record.place_of(self, date: Date) -> Int { time.days_between(@first_date, date) }

pub fn Record.millimeters_in(self, span: Span) -> F64 {
  F64(@rain[span.from..span.to].sum()) / 100.0
}

// Of two days that are as wet, this gives the earlier.
pub fn Record.wettest_day(self) -> Size? {
  claim (result is none) == every rain in @rain { rain == 0 }
  claim if result is some(wettest) {
    wettest < @rain.size and every at, rain in @rain {
      if at < wettest { rain < @rain[wettest] } else { rain <= @rain[wettest] }
    }
  }

  most = try @rain.max()
  if most == 0 { none } else { @rain.find(most) }
}

// The calendar years that the record touches. The first and the last may be only parts of years.
pub fn Record.years(self) -> List<Year> {
  // Each day of the record is in the year of its date, and in no other.
  claim every year in result {
    year.span.from < year.span.to <= @rain.size
      and every at in 0..@rain.size { year.span.has(at) == (@date_of(at).year == year.number) }
  }

  claim result.size == @date_of(@rain.size - 1).year - @first_date.year + 1
  claim every i, year in result { year.number == @first_date.year + i }

  var years = List<Year>()
  for number in @first_date.year..=@date_of(@rain.size - 1).year {
    from = @place_of(Date { year: number, month: 1, day: 1 })
    to = @place_of(Date { year: number, month: 12, day: 31 }) + 1
    years.push(Year { number, span: Span { from: max(from, 0), to: min(to, @rain.size) } })
  }

  years
}

pub fn Record.has_every_season(self) -> Bool { @rain.size >= 365 }

// Scales a total for the whole record to an average year, to the nearest whole number.
pub fn Record.per_year(self, total: Int) -> Int {
  // A part of a year says nothing about the other seasons.
  proved require @has_every_season()

  (total * 36_525 + @rain.size * 50) / (@rain.size * 100)
}

// Saving a record and loading it again moves no gap, and loses none.
pub proof fn a_saved_record_reads_back(record: Record) {
  claim json.try_decode<Record>(json.encode(record)) == some(record)
}
