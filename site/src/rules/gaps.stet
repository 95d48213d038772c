// The days with no reading, and how much of the answer rests on them.
import ./rainfall { Record }
import ./span { Span }

// Whether each day of the record is in a gap.
fn marks(record: Record) -> List<Bool> {
  claim result.size == record.rain.size
  claim every at, is_marked in result { is_marked == record.is_in_gap(at) }

  var found = List.filled(record.rain.size, false)
  for gap in record.gaps {
    for at in gap.from..gap.to { found[at] = true }
  }

  found
}

pub fn missing_days_in(record: Record, span: Span) -> Size {
  require span.to <= record.rain.size
  claim result == range_list(span.from, span.to).count(at => record.is_in_gap(at))

  marks(record)[span.from..span.to].count(is_marked => is_marked)
}

// Of two that are as long, the earlier comes first.
pub fn longest_first(record: Record) -> List<Span> {
  claim is_permutation(result, record.gaps)
  claim every i in 1..result.size {
    (above, below) = (result[i - 1], result[i])
    above.length() > below.length() or (above.length() == below.length() and above.from <= below.from)
  }

  record.gaps.sorted_by(gap => (-gap.length(), gap.from))
}
