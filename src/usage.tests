test "a third and two thirds make exactly a whole" {
  third = Usage.fresh().after(100, 3, 1)
  expect third.fraction() == 1.0 / 3.0
  expect third.time_left(6) == 4
  expect third.after(100, 6, 4) == Usage.spent()
  expect third.after(-1, 3, 100) == Usage.fresh()
}

test "the time left is rounded up" {
  expect Usage.fresh().after(100, 3, 1).time_left(10) == 7
  expect Usage.spent().time_left(10) == 0
  expect Usage.fresh().time_left(Int.max_value()) == Int.max_value()
}

test "usage stops at nothing and at the whole" {
  half = Usage.fresh().after(50, 1, 1)
  expect half.after(-Int.max_value(), 1, Int.max_value()).fraction() == 0.0
  expect half.after(Int.max_value(), 1, Int.max_value()).fraction() == 1.0
}

test "the denominator doesn't grow with the number of stays" {
  var usage = Usage.fresh().after(50, 1, 1)
  for _ in 0..1000 {
    usage = usage.after(1, 6, 1).after(-1, 10, 1).after(-1, 15, 1)
  }

  expect usage.fraction() == 0.5 and usage.denominator.to_int() == 30
}
