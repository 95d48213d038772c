import json { Json }

// Some days in a row, by their places in the record. Day `to` is the first that's left out.
pub data Span { from: Size, to: Size } where from <= to

pub Span is Json

pub fn Span.length(self) -> Size { @to - @from }

pub fn Span.has(self, at: Int) -> Bool { @from <= at < @to }

// The days that are in both spans, or none if they share none.
pub fn Span.overlap(self, other: Span) -> Span? {
  claim every at: Int {
    (@has(at) and other.has(at)) == (result is some(shared) and shared.has(at))
  }

  (from, to) = (max(@from, other.from), min(@to, other.to))
  if from < to { Span { from, to } } else { none }
}
