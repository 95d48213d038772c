// The SVG paths of the charts. Across, a unit is a day, counted from the first one in view. Down,
// it's a liter or a hundredth of a millimeter. The drawing is then stretched to fit.
import ./drought { Drought }
import ./rainfall { Record }
import ./span { Span }
import ./tank { Day, Run, Tank }

// About as many as a chart has pixels.
const max_columns = 1000

pub fn days_per_column(shown: Span) -> Int { max(shown.length().ceil_div(max_columns), 1) }

// Columns are counted from the record's first day, so that they don't shimmer as the view slides.
fn columns_of(shown: Span) -> List<Span> {
  // No day in view is left out of the drawing, and none is drawn twice.
  claim every at: Int { shown.has(at) == result.any(column => column.has(at)) }
  claim every column in result { column.from < column.to }
  claim every i in 1..result.size { result[i - 1].to == result[i].from }

  width = days_per_column(shown)
  var columns = List<Span>(), from = shown.from
  while from < shown.to {
    to = min((from / width + 1) * width, shown.to)
    columns.push(Span { from, to })
    from = to
  }

  columns
}

// The least that the tank held in each column. An average would hide a day on which it ran dry.
pub fn low_water(run: Run, shown: Span) -> Text {
  skyline(shown, run.tank.capacity, column => {
    run.outcomes[column.from..column.to].map(day => day.level).min()
      else panic("a column has a day")
  })
}

// The most that it held, which is after a day's rain and before its use.
pub fn high_water(run: Run, shown: Span) -> Text {
  skyline(shown, run.tank.capacity, column => {
    run.outcomes[column.from..column.to].map(day => day.level + day.used).max()
      else panic("a column has a day")
  })
}

pub fn tap_line(drawn: Tank, shown: Span) -> Text {
  "M0 {drawn.capacity - drawn.below_tap()}H{shown.length()}"
}

pub data RainBars { path: Text, tallest: Int }

pub fn rain_bars(record: Record, shown: Span) -> RainBars {
  tallest = columns_of(shown).map(column => rain_in(record, column)).max() else 0
  RainBars { path: skyline(shown, tallest, column => rain_in(record, column)), tallest }
}

fn rain_in(record: Record, column: Span) -> Int { record.rain[column.from..column.to].sum() }

pub data RunningTotals { wanted: Text, collected: Text }

// What has been wanted and collected so far, through a drought.
pub fn running_totals(days: [Day], worst: Drought) -> RunningTotals {
  var wanted = List<Int>(), collected = List<Int>()
  for at, day in days[worst.span.from..worst.span.to] {
    wanted.push((wanted.last() else 0) + day.wanted)
    collected.push(if at == 0 { 0 } else { collected[at - 1] + day.collected })
  }

  whole = Span { from: 0, to: worst.span.length() }
  RunningTotals {
    wanted: skyline(whole, worst.wanted, column => wanted[column.to - 1]),
    collected: skyline(whole, worst.wanted, column => collected[column.to - 1]),
  }
}

// A filled shape with a flat top for each column, in a drawing that's `top` units high.
fn skyline(shown: Span, top: Int, height_of: fn(Span) -> Int) -> Text {
  var path = "M0 {top}"
  for column in columns_of(shown) {
    path.add("V{top - height_of(column)}H{column.to - shown.from}")
  }

  path + "V{top}Z"
}

// A box, one unit high, for the part of each span that's in view.
pub fn bands(spans: [Span], shown: Span) -> Text {
  parts = spans.filter_map(marked => marked.overlap(shown))
  parts.map(part => "M{part.from - shown.from} 0h{part.length()}v1h-{part.length()}Z").join("")
}

// How far across the view a day begins.
pub fn percent_across(shown: Span, at: Int) -> F64 {
  100.0 * F64(at - shown.from) / F64(shown.length())
}
