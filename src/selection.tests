test "an end stops at the edge of the scale and at the other end" {
  limit = Limit { measure: :mass, low: 10, high: 20 }
  expect limit.moved(:lower, 5) == Limit { ..limit, low: 15 }
  expect limit.moved(:upper, -1) == Limit { ..limit, high: 19 }
  expect limit.moved(:lower, -128) == Limit { ..limit, low: 0 }
  expect limit.moved(:lower, 11) == Limit { ..limit, low: 20 }
  expect limit.moved(:upper, -11) == Limit { ..limit, high: 10 }
  expect limit.moved(:upper, 127) == Limit { ..limit, high: 60 }
}

test "the order in which two rows are set doesn't matter" (a: Limit, b: Limit) {
  if a.measure == b.measure { return }
  expect Selection.new().replacing(a).replacing(b) == Selection.new().replacing(b).replacing(a)
}
