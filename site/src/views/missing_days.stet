// The warning that a record has days with no reading, for each place where they bear on a figure.
import ../rain_source
import ../rules/rainfall { Record }
import ../rules/words

// What those days mean for the figures that the warning stands beside.
pub table Consequence | sentence: Str {
  assumed_dry         | "It's assumed that no rain fell then."
  overstated_gain     | "Counting such days as dry can overstate what more tank or roof buys."
  dearer_plan         | "Days with no reading count as dry here too, so a cheaper plan might do as well."
}

// This is none if every day has a reading.
pub fn warning(record: Record, consequence: Consequence) -> Text? {
  if not record.has_missing_days() { return none }
  "The record has no reading for {words.days(record.missing_days)}. {consequence.sentence}"
}

// The warning at the foot of a section, for the record that's in use.
pub view MissingDaysCaveat(consequence: Consequence) {
  if warning(rain_source.record, consequence) is some(text) { <p class="caveat">{text}</p> }
}
