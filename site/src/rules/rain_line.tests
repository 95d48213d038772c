const leap_day = Date { year: 2020, month: 2, day: 29 }

test "a day can be written in several ways" {
  line = each(
    "2020-02-29,12.5",
    "29/02/2020\t12.5",
    "29.2.2020;12,5",
    "2020/2/29   12.50",
    "20200229, 12.509",
    `"2020-02-29","12,5"`,
    "2020,2,29,12.5",
    "2020,60,12.5",
  )

  reading = read(line)
  expect reading.date == some(leap_day) and reading.rain == some(1250)
}

test "a missing day isn't taken for an amount" {
  for line in ["", "NA", "-999.0", "-99", "999", "999.99", "2020-02-29;999,9", "2020-02-29,"] {
    expect read(line).rain is none
  }
}

expect read("TR").rain == some(0)
expect read(".5").rain == some(50)
expect read("998.99").rain == some(99_899)
expect read("1000") fails Mistake.too_wet
expect read("2000") fails Mistake.too_wet
expect read("2000.01") fails Mistake.too_wet
expect read("99999999999999999999") fails Mistake.too_wet
expect read("-3") fails Mistake.bad_amount
expect read("2020-02-29;-3,5") fails Mistake.bad_amount
expect read(";3") fails Mistake.bad_date
expect read("1.2.3") fails Mistake.bad_amount
expect read(`"2020-02-29" "1.5"`).rain == some(150)
expect read(`1"2`) fails Mistake.bad_date
expect read("2021-02-29,1") fails Mistake.bad_date
expect read("02/29/2020,1") fails Mistake.bad_date
expect read("29/02/20,1") fails Mistake.bad_date
expect read("2021,366,1") fails Mistake.bad_date
expect read("3 1 4 1") fails Mistake.bad_date
expect read("0 0 3 1 4") fails Mistake.wrong_columns
expect ["4", "-999", "NA", "2020-13-45,x"].all(line => looks_like_a_day(line))
expect not ["", "date,rain", "-END HEADER-", ",rain"].any(line => looks_like_a_day(line))
