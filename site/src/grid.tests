test "a stroke of one dab is a disc" {
  expect is_under([(5.0, 5.0, 2.0)], 6.9, 5.0)
  expect not is_under([(5.0, 5.0, 2.0)], 6.5, 6.5)
}

test "a stroke tapers from one dab to the next" {
  horn: Stroke = [(0.0, 0.0, 3.0), (10.0, 0.0, 1.0)]
  expect is_under(horn, 5.0, 1.9) and not is_under(horn, 5.0, 2.1)
  expect is_under(horn, 10.9, 0.0) and not is_under(horn, 11.1, 0.0)
}

test "a stroke that runs off the grid is cut off at its edge" {
  expect cells_under([(0.0, 0.0, 1.0)]) == [Cell { x: 0, y: 0 }]
  expect cells_under([(84.0, 68.0, 1.0)]) == [Cell { x: 83, y: 67 }]
}
