// How figures and dates are written and read.
import time { Date }
import ./rainfall { Rain, Record }
import ./span { Span }

pub const new_tank_warning = "A new tank has to be given that water first, or it may do worse."

pub fn liters(amount: Int) -> Text { "{amount.with_commas()} L" }

// A plan in short, by its joined tanks and the square meters that it adds.
pub fn tank_and_roof(capacity: Int, added_roof: Int) -> Text {
  "{liters(capacity)}, {if added_roof == 0 { "same" } else { "+{added_roof.with_commas()} m²" }} roof"
}

pub fn millimeters(rain: Rain) -> Text { "{F64(rain) / 100.0} mm" }

pub fn counted(count: Int, one: Str, many: Str) -> Text {
  "{count.with_commas()} {if count == 1 { one } else { many }}"
}

pub fn shillings(amount: Int) -> Text { counted(amount, "shilling", "shillings") }

pub fn days(count: Int) -> Text { counted(count, "day", "days") }

pub fn empty_days(count: Int) -> Text { counted(count, "empty day", "empty days") }

pub fn below_tap(amount: Int) -> Text { "{counted(amount, "lies", "lie")} below the tap" }

// What an empty start would cost. A new tank is dry, so it's only like one if nothing is below its
// tap.
pub fn empty_start(count: Int, liters_below_tap: Int, like_new: Str) -> Text {
  cost = if count == 0 { "no empty days" } else { empty_days(count) }
  if liters_below_tap == 0 {
    return "If it started empty, {like_new}, it would have {cost}."
  }

  "If it started empty, with just the {liters(liters_below_tap)} below its tap, it would have {cost}. {new_tank_warning}"
}

pub fn month(number: time.Month) -> Text { time.month_names[number - 1].first_bytes(3) }

// Undated rain is counted from the year 1.
fn is_counted(number: Int) -> Bool { number < 1000 }

pub fn year(number: Int) -> Text {
  if is_counted(number) { "Year {number}" } else { "{number}" }
}

pub fn date(day: Date) -> Text {
  "{day.day} {month(day.month)}{if is_counted(day.year) { ", year" } else { "" }} {day.year}"
}

pub fn dates(record: Record, span: Span) -> Text {
  first = date(record.date_of(span.from))
  if span.length() <= 1 { first } else { "{first} to {date(record.date_of(span.to - 1))}" }
}

// Years are rounded down, so that a record never sounds longer than it is.
pub fn length_of(record: Record) -> Text {
  years = (record.rain.size + 1) * 100 / 36_525
  if years < 2 { days(record.rain.size) } else { "{years} years" }
}

// A total for the whole record, as a year's share of it if the record has a year.
pub fn yearly_liters(record: Record, total: Int) -> Text {
  if record.has_every_season() {
    "{liters(record.per_year(total))} in an average year"
  } else {
    "{liters(total)} in the record's {days(record.rain.size)}"
  }
}

// Reads a number from `least` to `most`. Commas have to mark thousands, since "1,5" may mean a
// half.
pub fn read_whole(text: Str, most: Int, least: Int = 1) -> Int? {
  claim if result is some(number) { least <= number <= most }

  number = try text.trim().replace(",", "").to_int()
  if text.has(',') and number.with_commas() != text.trim() { return none }
  if least <= number <= most { number } else { none }
}
