// School holidays, which come round on the same dates each year.
import time { Date }

// 29 February is allowed, and is passed over in the years that don't have it.
pub data DayOfYear { month: time.Month, day: time.Day } where day <= longest(month)

// Both days are included. If `last` comes before `first`, the holiday runs over the New Year.
pub data Holiday { first: DayOfYear, last: DayOfYear }

const leap_year = 2024

pub fn longest(month: time.Month) -> Int { time.days_in_month(leap_year, month) }

// The day, or the month's last if the month is too short for it.
pub fn DayOfYear.new(month: time.Month, day: time.Day) -> DayOfYear {
  DayOfYear { month, day: min(day, longest(month)) }
}

fn DayOfYear.order(self) -> Int { @month * 100 + @day }

// The calendar's own order, which doesn't rely on `order`.
pub spec fn Holiday.covers(self, date: Date) -> Bool {
  first = (@first.month, @first.day)
  last = (@last.month, @last.day)
  today = (date.month, date.day)
  if first <= last {
    first <= today and today <= last
  } else {
    not (last < today and today < first)
  }
}

pub fn Holiday.has(self, date: Date) -> Bool {
  claim result == @covers(date)

  (first, last, today) = (@first.order(), @last.order(), date.month * 100 + date.day)
  if first <= last { first <= today <= last } else { today >= first or today <= last }
}

// A day that's in two holidays counts once.
pub fn days_a_year(holidays: [Holiday]) -> Size {
  year = Date { year: leap_year + 1, month: 1, day: 1 }.through(Date {
    year: leap_year + 1,
    month: 12,
    day: 31,
  })

  year.count(date => holidays.any(holiday => holiday.has(date)))
}

// Roughly Kenya's three holidays. The real dates move by a week or so from year to year.
pub const kenyan: List<Holiday> = [
  Holiday { first: DayOfYear(4, 5), last: DayOfYear(4, 27) },
  Holiday { first: DayOfYear(8, 2), last: DayOfYear(8, 24) },
  Holiday { first: DayOfYear(10, 25), last: DayOfYear(1, 4) },
]
