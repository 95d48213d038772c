// The runs of days on which a tank was empty, or spilled.
import ./span { Span }
import ./tank { Outcome, Run }

pub fn empty_runs(run: Run) -> List<Span> {
  claim every at, day in run.outcomes { (day.short > 0) == is_in_any(result, at) }
  claim are_separate(result, run.outcomes.size)

  // The spells that are listed add up to the empty days that are counted.
  claim result.sum(spell => spell.length()) == run.empty_days

  runs_of(run.outcomes.map(day => day.is_empty_day()))
}

pub fn spills(run: Run) -> List<Span> {
  claim every at, day in run.outcomes { (day.spilled > 0) == is_in_any(result, at) }
  claim are_separate(result, run.outcomes.size)

  runs_of(run.outcomes.map(day => day.spilled > 0))
}

pub spec fn is_in_any(spans: [Span], at: Int) -> Bool {
  any span in spans { span.from <= at < span.to }
}

// The spans are in order, within the record's `size` days, and have a day between each two.
pub spec fn are_separate(spans: [Span], size: Int) -> Bool {
  (every span in spans { span.from < span.to <= size })
    and every i in 1..spans.size { spans[i - 1].to < spans[i].from }
}

// The liters that the family had to find elsewhere.
pub fn shortfall(run: Run, span: Span) -> Int {
  require span.to <= run.outcomes.size
  claim (result > 0) == any at in span.from..span.to { run.outcomes[at].short > 0 }

  run.outcomes[span.from..span.to].sum(day => day.short)
}

// Each unbroken run of marked days, in order.
pub fn runs_of(marks: [Bool]) -> List<Span> {
  claim every at in 0..marks.size { marks[at] == result.any(span => span.has(at)) }
  claim every span in result { span.from < span.to <= marks.size }
  claim every i in 1..result.size { result[i - 1].to < result[i].from }
  claim result.sum(span => span.length()) == marks.count(is_marked => is_marked)

  var runs = List<Span>()
  for at, is_marked in marks {
    if not is_marked { continue }
    if runs.last() is some(latest) and latest.to == at {
      runs[runs.size - 1] = Span { from: latest.from, to: at + 1 }
    } else {
      runs.push(Span { from: at, to: at + 1 })
    }
  }

  runs
}
