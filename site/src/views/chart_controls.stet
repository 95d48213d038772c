// The ways to move through the record: buttons above the chart, gestures on it, and a slider below.
import extra/gestures { Motion }
import extra/zoomable/buttons
import widgets/range_slider { Range }
import ../focus
import ../rain_source
import ../results
import ../rules/shapes
import ../rules/span { Span }
import ../rules/viewport

table Zoom | label: Str | days: Int {
  decade   | "Decade"   | 3653
  year     | "Year"     | 365
  season   | "Season"   | 120
  month    | "Month"    | 31
  week     | "Week"     | 7
}

pub view ZoomButtons() {
  live total = rain_source.record.rain.size
  live length = focus.shown.length()

  <div class="zoom screen-only">
    <button
      class="small drought-button"
      on.click={focus.show_around(results.findings.drought.span)}
    >
      "Go to the drought"
    </button>
    <div class="segmented" role="group" aria-label="Days in view">
      <button class="small" aria-pressed={@length == @total} on.click={focus.zoom_to(@total)}>
        "All"
      </button>
      for zoom in Zoom.all {
        if zoom.days >= @total { continue }
        <button
          class="small"
          aria-pressed={@length == zoom.days}
          on.click={focus.zoom_to(zoom.days)}
        >
          {zoom.label}
        </button>
      }
    </div>
    <buttons.Buttons
      can_zoom_in={@length > viewport.fewest_days}
      can_zoom_out={@length < @total}
      on.zoom={focus.zoom_by(value)}
    />
  </div>
}

fn follow(motion: Motion, width: F64) {
  if width > 0.0 {
    focus.move((motion.x - motion.dx) / width, motion.x / width, motion.scale)
  }
}

fn point_at(event: PointerEvent) {
  if event.width > 0.0 { focus.point_at(event.x / event.width) }
}

// A wheel that's turned up or down is left to scroll the page.
fn turn_wheel(event: PointerEvent) {
  motion = gestures.wheel(event)
  if motion.scale == 1.0 and motion.dx.abs() <= motion.dy.abs() { return }
  event.prevent_default()
  follow(motion, event.width)
}

fn press_key(event: KeyEvent) {
  if event.ctrl or event.meta or event.alt { return }
  stride = if event.shift { max(focus.shown.length() / 10, 1) } else { 1 }
  match event.key {
    "ArrowLeft" => focus.step_by(-stride)
    "ArrowRight" => focus.step_by(stride)
    "+" | "=" => focus.zoom_by(2.0)
    "-" => focus.zoom_by(0.5)
    "0" => focus.zoom_by(0.0)
    else => return
  }

  event.prevent_default()
}

pub view Surface(children: view()) {
  var pointers = gestures.Pointers.new()
  var taps = gestures.Taps.new()

  fn move(event: PointerEvent) {
    if @pointers.move(event) is some(motion) {
      follow(motion, event.width)
    } else if @pointers.count() == 0 {
      point_at(event)
    }
  }

  fn lift(event: PointerEvent) {
    if not @pointers.lift(event) { return }
    point_at(event)
    if @taps.is_double(event) { focus.zoom_by(4.0) }
  }

  <div
    class="plots"
    tabindex="0"
    role="application"
    aria-label="Chart of water levels. The arrow keys move a day, or further with Shift. Plus and minus zoom."
    on.pointerdown={if event.button == 0 { @pointers.press(event) }}
    on.pointermove={move(event)}
    on.pointerup={lift(event)}
    on.pointercancel={@pointers.cancel(event)}
    on.wheel={turn_wheel(event)}
    on.keydown={press_key(event)}
  >
    children()
  </div>
}

// Shows where in the whole record the view is.
pub view Overview() {
  var range = Range { low: focus.shown.from, high: focus.shown.to }

  task follow_chart {
    restart on focus.shown

    @range = Range { low: focus.shown.from, high: focus.shown.to }
  }

  <range_slider.Slider
    class="overview screen-only"
    aria-label="Part of the record in view"
    low_label="First day in view"
    high_label="Last day in view"
    max={rain_source.record.rain.size}
    value={edit @range}
    on.input={focus.show(Span { from: @range.low, to: @range.high })}
  />
}
