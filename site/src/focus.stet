// The days that the chart shows, and the one that's being pointed at.
import ./rain_source
import ./results
import ./rules/span { Span }
import ./rules/viewport { Viewport }

// This is none until someone zooms.
var zoomed: Viewport? = none
var pointed: Int? = none

live total = rain_source.record.rain.size
live current = @zoomed else Viewport(0.0, F64(@total), @total)

pub live shown = @current.days(@total)

// Until someone points at a day, it's the drought's last, on which the tanks differ most.
pub live day =
  (@pointed else results.findings.drought.span.to - 1).clamp(@shown.from, @shown.to - 1)

// A place in one record means nothing in another.
task forget_place {
  restart on rain_source.record

  (@zoomed, @pointed) = (none, none)
}

pub fn show(days: Span) {
  @zoomed = Viewport(F64(days.from), F64(days.length()), @total)
}

// Shows a stretch with some of what led to it and what followed, and points at its last day.
pub fn show_around(days: Span) {
  length = F64(days.length())
  @zoomed =
    Viewport.centered(F64(days.from) + length / 2.0, max(length * 1.4, length + 90.0), @total)
  @pointed = days.to - 1
}

// These two are for the sections below the chart, so they scroll back up to it.
pub fn visit(days: Span) {
  show_around(days)
  Window.scroll_to("chart")
}

pub fn visit_exactly(days: Span) {
  show(days)
  Window.scroll_to("chart")
}

// Zooms to a number of days, round the day that's pointed at.
pub fn zoom_to(length: Int) {
  @pointed = @day
  @zoomed = Viewport.centered(F64(@day) + 0.5, F64(length), @total)
}

pub fn zoom_by(scale: F64) {
  across = (F64(@day - @shown.from) + 0.5) / F64(@shown.length())
  move(across, across, scale)
}

// `before`, `after` and `across` are fractions of the way across the chart.
pub fn move(before: F64, after: F64, scale: F64) {
  @zoomed = @current.moved(before, after, scale, @total)
}

pub fn point_at(across: F64) {
  @pointed =
    @shown.from + (across * F64(@shown.length())).floor().to_int_clamped(0, @shown.length() - 1)
}

// The view slides along if the day would leave it.
pub fn step_by(days: Int) {
  next = (@day + days).clamp(0, @total - 1)
  if not @shown.has(next) {
    @zoomed = Viewport(F64(@shown.from + days), F64(@shown.length()), @total)
  }

  @pointed = next
}
