// The dates along the foot of the chart.
import time { Date }
import ./rainfall { Record }
import ./span { Span }
import ./words

pub data Tick { key at: Size, label: Text }

type Step = years(Int) | months(Int) | days(Int)

// Each of these leaves room for about ten labels.
table step_for(days_shown: Int) -> Step {
  ..=10     => :days(1)
  ..=24     => :days(2)
  ..=56     => :days(5)
  ..=110    => :days(10)
  ..=370    => :months(1)
  ..=900    => :months(3)
  ..=1700   => :months(6)
  ..=3700   => :years(1)
  ..=7400   => :years(2)
  ..=18_300 => :years(5)
  else      => :years(10)
}

pub fn ticks(record: Record, shown: Span) -> List<Tick> {
  step = step_for(shown.length())
  var found = List<Tick>()
  for at in shown.from..shown.to {
    if label_for(record.date_of(at), step) is some(label) { found.push(Tick { at, label }) }
  }

  found
}

fn label_for(date: Date, step: Step) -> Text? {
  is_new_year = date.month == 1 and date.day == 1
  match step {
    :years(count) if is_new_year and (date.year % count == 0 or date.year == 1 and count > 2) =>
      words.year(date.year)
    :months(_) if is_new_year => words.year(date.year)
    :months(count) if date.day == 1 and (date.month - 1) % count == 0 => words.month(date.month)

    // A label at the very end of a month would run into the next month's first.
    :days(count) if (date.day - 1) % count == 0 and (count == 1 or date.day < 30) =>
      "{date.day} {words.month(date.month)}"
    else => none
  }
}
