// Reads one line of pasted rainfall.
import csv
import time { Date }
import ./rainfall { Believable }

// `rain` is none for a day on which the gauge wasn't read.
pub data Reading { date: Date?, rain: Believable?, columns: Size }

pub type Mistake = bad_date | bad_amount | too_wet | wrong_columns

const no_reading: List<Text> = ["", "na", "n/a", "nan", "null", "-", "m"]
const trace_of_rain: List<Text> = ["t", "tr", "trace"]

// A spreadsheet writes an empty row as its separators alone.
pub fn is_blank(line: Str) -> Bool { line.replace(",", "").replace(";", "").is_blank() }

// Whether a line is meant as a day's rain, and not as a heading.
pub fn looks_like_a_day(line: Str) -> Bool {
  // No line that could be read is ever passed over.
  claim if is_blank(line) { not result } else if try_read(line) is not none { result }

  if is_blank(line) { return false }
  if try_read(line) is not none or is_only_figures(line) { return true }
  first = cells_of(line).first() else return false
  digits = first.strip_prefix("-") else first
  first != "" and (digits.bytes.first() is some('0'..='9' | '.') or is_a_mark(first.lower_ascii()))
}

pub fn try_read(line: Str) -> Reading? {
  read(line) catch _ { none }
}

// A heading has words, so "<0.1" is a day that needs mending.
fn is_only_figures(line: Str) -> Bool {
  line.bytes.any(byte => byte.is_digit())
    and not line.bytes.any(byte => byte is 'a'..='z' | 'A'..='Z')
}

fn is_a_mark(word: Str) -> Bool { no_reading.has(word) or trace_of_rain.has(word) }

pub fn read(line: Str) -> Reading {
  if is_blank(line) { return Reading { date: none, rain: none, columns: 0 } }
  cells = cells_of(line)
  date: Date? = match cells {
    [] | [_] => none
    [whole_date, _] => read_date(whole_date)
    [year, day_of_year, _] => numbered_day(year, day_of_year)
    [year, month, day, _] => date_from(year, month, day)
    else => fail Mistake.wrong_columns
  }

  Reading { date, rain: read_rain(cells.last() else ""), columns: cells.size }
}

// A comma only separates cells where nothing else does, since it may be a decimal mark.
fn cells_of(line: Str) -> List<Text> {
  separator = [csv.Separator('\t'), ';', ','].first_where(mark => line.has(mark))
    else return line.replace("\"", " ").words().list().map(word => Text(word))
  rows = csv.rows(line, separator) catch _ { return [line] }
  rows.flat_map(row => row.map(cell => Text(cell.trim())))
}

// Digits past a hundredth of a millimeter are dropped, so rain is never rounded up.
fn read_rain(cell: Str) -> Believable? {
  spec written = cell.lower_ascii()
  claim if succeeds and result is some(rain) {
    rain == if trace_of_rain.has(written) { 0 } else { hundredths_in(written.replace(",", ".")) }
  }

  // No amount that could have fallen is taken for a missing day.
  claim if succeeds and result is none {
    no_reading.has(written)
      or written.starts_with("-9")
      or hundredths_in(written.replace(",", ".")) / 100 == 999
  }

  word = cell.lower_ascii()
  if no_reading.has(word) { return none }
  if trace_of_rain.has(word) { return 0 }

  // Stations and satellites write -99, -999 and the like for a missing day.
  number = word.replace(",", ".")
  if word.starts_with("-9") and number.to_float() is some(code) and code <= -9.0 { return none }

  (whole, fraction) = number.cut('.')
  decimals = fraction else ""
  digits = whole + decimals
  if digits == "" or not digits.bytes.all(byte => byte.is_digit()) { fail Mistake.bad_amount }
  hundredths =
    (whole + decimals.pad_end(2, fill: '0').first_bytes(2)).to_int() else fail Mistake.too_wet

  // Others write 999, 999.9 or 999.99.
  if hundredths / 100 == 999 { return none }
  Believable.of(hundredths) else fail Mistake.too_wet
}

spec fn hundredths_in(number: [u8]) -> Int {
  (whole, fraction) = number.cut('.')
  decimals = fraction else []
  tenths = if decimals.size > 0 { Int(decimals[0]) - Int('0') } else { 0 }
  hundredths = if decimals.size > 1 { Int(decimals[1]) - Int('0') } else { 0 }
  value_of_digits(whole, 10) * 100 + tenths * 10 + hundredths
}

// Unless the year comes first, the day does, as it's written in Kenya.
fn read_date(cell: Str) -> Date {
  match cell.replace("/", "-").replace(".", "-").split('-').list() {
    [year, month, day] if year.size == 4 => date_from(year, month, day)
    [day, month, year] => date_from(year, month, day)
    [packed] if packed.size == 8 =>
      date_from(packed.slice(0, 4) else "", packed.slice(4, 6) else "", packed.slice(6, 8) else "")
    else => fail Mistake.bad_date
  }
}

fn date_from(year: Str, month: Str, day: Str) -> Date {
  claim if succeeds {
    result.year == value_of_digits(year, 10)
      and result.month == value_of_digits(month, 10)
      and result.day == value_of_digits(day, 10)
  }

  Date.of(read_year(year), read_part(month), read_part(day)) else fail Mistake.bad_date
}

fn numbered_day(year: Str, day_of_year: Str) -> Date {
  claim if succeeds {
    result.year == value_of_digits(year, 10)
      and time.days_between(Date { year: result.year, month: 1, day: 1 }, result) + 1
        == value_of_digits(day_of_year, 10)
  }

  new_year = date_from(year, "1", "1")
  date = new_year.plus_days(read_part(day_of_year) - 1) else fail Mistake.bad_date
  if date.year != new_year.year { fail Mistake.bad_date }
  date
}

// A year needs all four digits, which also keeps a row of amounts from passing for a date.
fn read_year(text: Str) -> Int {
  year = read_part(text)
  if not (1000 <= year <= rainfall.last_first_year) { fail Mistake.bad_date }
  year
}

fn read_part(text: Str) -> Int {
  if text.size > 4 { fail Mistake.bad_date }
  text.parse_digits(10) else fail Mistake.bad_date
}
