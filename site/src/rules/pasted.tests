const new_year = Date { year: 2021, month: 1, day: 1 }

test "dates are put in order, and a gap counts as dry" {
  expect read(
    "\u{feff}date,mm\r\n2020-03-01,4\r\n\r\n2020-02-27,1.5\r\n2020-02-28,NA\r\n",
    new_year,
  )
    == Record {
      first_date: Date { year: 2020, month: 2, day: 27 },
      rain: [150, 0, 0, 400],
      missing_days: 2,
    }
}

test "a blank cell in a bare column keeps the later days in their places" {
  expect read("Rain\n3\n\n7\n\n\n", new_year)
    == Record { first_date: new_year, rain: [300, 0, 700], missing_days: 1 }
}

test "a download from NASA POWER is read as it is" {
  text = "-BEGIN HEADER-\nDates (month/day/year): 01/01/2021 through 01/02/2021\n-END HEADER-\nYEAR,DOY,PRECTOTCORR\n2021,1,0.31\n2021,2,-999.0\n"
  expect read(text, rainfall.undated_start)
    == Record { first_date: new_year, rain: [31, 0], missing_days: 1 }
}

expect read("", new_year) fails Problem.no_readings
expect read("date,mm\nNA\n", new_year) fails Problem.no_readings
expect read("mm\n1\nlots\n", new_year) fails Problem.unreadable(3, :bad_amount)
expect read("2020-01-01,1\n1/1/2020,2", new_year) fails Problem.repeated_date(2)
expect read("2020-01-01,1\n2", new_year) fails Problem.mixed_forms(2)
expect read("2\n2020-01-01,1", new_year) fails Problem.mixed_forms(2)
expect read("2020-01-01,1\n1020-01-02,1", new_year) fails Problem.too_long
expect read("0\n".repeat(36_525), new_year).rain.size == 36_525
expect read("0\n".repeat(36_526), new_year) fails Problem.too_long

test "any rain that's written out reads back the same" (first: Rain, rest: List<Rain>) {
  record = Record { first_date: new_year, rain: [first] + rest }
  lines = List.filled_by(
    record.rain.size,
    at => "{record.date_of(at)},{record.rain[at] / 100}.{(record.rain[at] % 100).zero_pad(2)}",
  )
  expect read(lines.reversed().join("\n"), rainfall.undated_start) == record
}

type Piece = Int where 0 <= it < 14

test "no jumble of dates, numbers and marks causes a panic" (pieces: List<Piece>) {
  parts = ["\n", "\r", ",", "\t", " ", "\"", "-", ".", "2020", "1", "2020-01-01", "NA", "é", "9000"]
  _ = read(pieces.map(piece => parts[piece]).join(""), new_year) catch problem {
    expect problem.explanation() != ""
  }
}

// By itself, the short line would say that 27 mm fell on the year's second day.
test "a line that has lost its last column isn't read as rain on another day" {
  for gap in [" ", ",", "\t"] {
    lines = ["2020 2 26 0", "2020 2 27", "2020 2 28 0"].map(line => line.replace(" ", gap))
    expect read(lines.join("\n"), new_year) fails Problem.uneven_columns(2)
    expect read(lines[1..].join("\n"), new_year) fails Problem.uneven_columns(2)
  }
}

// Passing one of these over would move every later reading in a bare column back by a day.
test "a first day isn't taken for a heading, whether or not it can be read" {
  expect read("mm\n\",5\"\n7", new_year).rain == [50, 700]
  expect read("mm\n\"\"\n7", new_year)
    == Record { first_date: new_year, rain: [0, 700], missing_days: 1 }
  for first_day in ["<0.1", "+3", "\u{a0}3", "\"2020-01-01,9"] {
    expect read("mm\n{first_day}\n7", new_year) fails Problem.unreadable(2, :bad_amount)
  }
}

expect read("Kitui, 1991 to 2020\n-----\n\n7", new_year).rain == [700]
