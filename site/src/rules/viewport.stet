// Which days of a record are in view. It keeps fractions of a day, so that many small steps of a
// drag or a pinch add up, but it only ever shows whole days.
import ./span { Span }

pub const fewest_days = 7

pub type Viewport { start: F64, length: F64 }

// As near to these days as a record of `total` days allows.
pub fn Viewport.new(start: F64, length: F64, total: Size) -> Viewport {
  fitted = fit(length, total)
  Viewport { start: start.clamp(0.0, F64(total) - fitted), length: fitted }
}

fn fit(length: F64, total: Size) -> F64 { min(max(length, F64(fewest_days)), F64(total)) }

pub fn Viewport.centered(middle: F64, length: F64, total: Size) -> Viewport {
  Viewport(middle - fit(length, total) / 2.0, length, total)
}

pub fn Viewport.days(self, total: Size) -> Span {
  require total > 0
  claim result.from < result.to <= total

  length = @length.round().to_int_clamped(1, total)
  from = @start.round().to_int_clamped(0, total - length)
  Span { from, to: from + length }
}

// Moves the day that was at `before` to `after`, and magnifies by `scale` about it. Both places
// are fractions of the way across.
pub fn Viewport.moved(self, before: F64, after: F64, scale: F64, total: Size) -> Viewport {
  length = if scale > 0.0 { fit(@length / scale, total) } else { F64(total) }
  Viewport(@start + before * @length - after * length, length, total)
}
