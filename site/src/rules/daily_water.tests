import time { Date }

expect Roof { area: 60, caught_percent: 85 }.collect(1000) == 510
expect Roof { area: 3, caught_percent: 99 }.collect(100) == 2

test "the family uses more from the first day of the holidays" {
  record = Record { first_date: Date { year: 2021, month: 4, day: 3 }, rain: [0, 250, 0, 100] }
  habits = Habits { term_use: 80, holiday_use: 130, holidays: holidays.kenyan }
  days = days_under(Roof { area: 40, caught_percent: 50 }, daily_conditions(record, habits))
  expect days.map(day => (day.collected, day.wanted)) == [(0, 80), (50, 80), (0, 130), (20, 130)]
}
