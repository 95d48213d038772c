test "the day under the pointer stays there through a zoom" {
  zoomed = Viewport(0.0, 1000.0, 1000).moved(0.25, 0.25, 10.0, 1000)
  expect zoomed.days(1000) == Span { from: 225, to: 325 }
}

test "steps of less than a day add up" {
  var view = Viewport(50.0, 10.0, 1000)
  for _ in 0..100 { view = view.moved(0.5, 0.49, 1.0, 1000) }
  expect view.days(1000) == Span { from: 60, to: 70 }
}

test "the view stops at the record's ends, and at a week" {
  view = Viewport(10.0, 20.0, 100)
  expect view.moved(0.0, 9.0, 1.0, 100).days(100) == Span { from: 0, to: 20 }
  expect view.moved(9.0, 0.0, 1.0, 100).days(100) == Span { from: 80, to: 100 }
  expect view.moved(0.0, 0.0, 50.0, 100).days(100) == Span { from: 10, to: 17 }
  expect view.moved(0.5, 0.5, 0.0, 100).days(100) == Span { from: 0, to: 100 }
  expect Viewport(0.0, 30.0, 2).days(2) == Span { from: 0, to: 2 }
}
