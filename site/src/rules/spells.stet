// The runs of days on which a tank was empty, or spilled.
import ./span { Span }
import ./tank { Outcome, Run }

pub fn empty_runs(run: Run) -> List<Span> { runs_of(run.outcomes.map(day => day.is_empty_day())) }

pub fn spills(run: Run) -> List<Span> { runs_of(run.outcomes.map(day => day.spilled > 0)) }

// The liters that the family had to find elsewhere.
pub fn shortfall(run: Run, span: Span) -> Int {
  run.outcomes[span.from..span.to].sum(day => day.short)
}

// Each unbroken run of marked days, in order.
pub fn runs_of(marks: [Bool]) -> List<Span> {
  claim every at in 0..marks.size { marks[at] == result.any(span => span.has(at)) }
  claim every span in result { span.from < span.to <= marks.size }
  claim every i in 1..result.size { result[i - 1].to < result[i].from }

  var runs = List<Span>()
  for at, is_marked in marks {
    invariant every span in runs { span.from < span.to <= at }

    if not is_marked { continue }
    if runs.last() is some(latest) and latest.to == at {
      runs[runs.size - 1] = Span { from: latest.from, to: at + 1 }
    } else {
      runs.push(Span { from: at, to: at + 1 })
    }
  }

  runs
}
