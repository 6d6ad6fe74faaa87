test "a closure is in force at its start, and not at its end" {
  period = Period { from: 100, until: 200 }
  expect not period.overlaps(0, 99) and period.overlaps(0, 100)
  expect period.overlaps(199, 300) and not period.overlaps(200, 300)
  expect period.overlaps(0, 300) and period.overlaps(150, 150)
}
