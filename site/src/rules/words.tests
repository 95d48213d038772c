fn dry_record(size: Size) -> Record {
  Record { first_date: rainfall.undated_start, rain: List.filled(size, 0) }
}

expect date(Date { year: 2009, month: 9, day: 3 }) == "3 Sep 2009"
expect dates(dry_record(400), Span { from: 30, to: 366 }) == "31 Jan, year 1 to 1 Jan, year 2"
expect dates(dry_record(400), Span { from: 31, to: 32 }) == "1 Feb, year 1"
expect empty_days(1) == "1 empty day" and empty_days(1200) == "1,200 empty days"
expect length_of(dry_record(10_957)) == "30 years"
expect length_of(dry_record(10_900)) == "29 years"
expect length_of(dry_record(500)) == "500 days"
expect read_whole(" 10,000 ", 10_000) == some(10_000)
expect ["", "0", "-4", "1,5", "2.5", "101", "ten"].all(text => read_whole(text, 100) is none)
expect read_whole("0", 100, least: 0) == some(0) and read_whole("-1", 100, least: 0) is none
