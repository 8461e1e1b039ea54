const gray = Color { l: 50, a: 0, b: 0 }

test "a difference counts all three measurements" {
  expect difference(gray, gray) == 0
  expect difference(gray, Color { l: 52, a: -3, b: 6 }) == 7
}

test "a color exactly at the tolerance matches, and one a hair beyond it doesn't" {
  expect is_within(gray, Color { l: 50.6, a: 0.8, b: 0 }, 1)

  beyond = Color { l: 51, a: 0.01, b: 0 }
  expect not is_within(gray, beyond, 1)
  expect difference(gray, beyond) == 1.01
}

test "the most distant colors can be compared" {
  expect difference(Color { l: 0, a: -200, b: -200 }, Color { l: 100, a: 200, b: 200 }) == 574.46
}

test "the largest difference looks at every pair" {
  lighter = Color { ..gray, l: 51 }
  darker = Color { ..gray, l: 48 }
  expect largest_difference([gray, lighter], [darker, gray]) == 3
  expect largest_difference([gray], []) is none
  expect largest_difference([], [gray]) is none
}
