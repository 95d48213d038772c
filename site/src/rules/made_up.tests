test "made-up rain is thirty whole years, near its climate's average" {
  for climate in Climate.all {
    made = record(climate, 7)
    expect made.years().size == 30 and made.rain.size == 30 * 365 + 7
    usual = climate.monthly.sum()
    expect usual * 80 <= made.per_year(made.rain.sum()) <= usual * 120
  }
}

test "Kitui's July is dry and its November is wet" {
  made = record(:kitui, 7)
  var by_month = [0; 12]
  for at, rain in made.rain { by_month[made.date_of(at).month - 1] += rain }
  expect by_month[6] * 20 < by_month[10]
}

test "a seed repeats its rain, and another seed doesn't" {
  expect record(:kitui, 1) == record(:kitui, 1)
  expect record(:kitui, 1) != record(:kitui, 2)
}
