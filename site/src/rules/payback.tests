fn lasting(days: Size) -> Record {
  Record { first_date: rainfall.undated_start, rain: List.filled(days, 0) }
}

expect payback(lasting(1461), 0, 0) == :costs_no_more
expect payback(lasting(1461), -5, 0) == :costs_no_more
expect payback(lasting(1461), 1, 0) == :does_not_pay
expect payback(lasting(1461), 401, 400) == :does_not_pay

// Four years save 400, which is 100 a year.
expect payback(lasting(1461), 400, 400) == :pays(4)
expect payback(lasting(1461), 300, 400) == :pays(3)
expect payback(lasting(1461), 301, 400) == :pays(4)
expect payback(lasting(1461), 1, 400) == :pays(1)

expect payback(lasting(364), 400, 400) == :pays(none)
expect payback(lasting(365), 400, 400) == :pays(1)
expect payback(lasting(366), 400, 400) == :pays(2)

// The dearest jerrycans, for the thirstiest family.
expect payback(lasting(36_525), 10_000_000, 18_262_500 * 10_000_000) == :pays(1)
expect payback(lasting(36_525), 10_000_000, 10_000_000) == :pays(100)
