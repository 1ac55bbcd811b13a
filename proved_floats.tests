// The claims only cover calls that return, so this shows that the sample's calls do.

test "the sample of floats can be edited and searched" {
  var readings = no_readings()
  edit_readings(edit readings, [
    :insert(Reading { depth: F64.nan(), heat: 1.0 }),
    :insert(Reading { depth: 2.0, heat: F32.nan() }),
  ])

  expect find_by_depth(readings, F64.nan())?.id == Id<Reading>(1)
  expect at_heat(readings, 1.0).size() == 1 and as_hot_as(readings, 1.0).size() == 2
  expect as_deep_as(readings, 3.0).size() == 1
}
