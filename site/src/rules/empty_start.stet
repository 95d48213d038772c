// A larger tank that starts full is given more water, which a new one isn't. These find where that
// flatters it. Each takes what's shown, and the same thing for tanks that start empty.
import ./advice { Comparison }
import ./payback { Costs }
import ./summary { Summary }

// The days that a step would buy, if that's fewer than it's shown to.
pub fn fewer_days(shown: Summary, unfilled: Summary) -> Int? {
  days = try unfilled.days_saved
  if days < (try shown.days_saved) { days } else { none }
}

// The shillings that a step would save, if it's shown to pay for itself and wouldn't.
pub fn too_small_a_saving(shown: Costs, unfilled: Costs) -> Int? {
  step = try unfilled.step
  if (try shown.step).payback is :pays(_) and step.payback == :does_not_pay {
    step.saved
  } else {
    none
  }
}

// Whether more tank is shown to help more, and wouldn't.
pub fn overturns(shown: Comparison, unfilled: Comparison) -> Bool {
  shown.better() == :tank and unfilled.better() != :tank
}
