type Values = List<Amount> where it.size > 0

test "hours are added up, or their extreme is taken" {
  expect OverHours.sum.combine(0.1, 0.2) == 0.3
  expect OverHours.min.combine(3, -2) == -2 and OverHours.min.combine(1, 2) == 1
  expect OverHours.max.combine(-3, -2) == -2 and OverHours.max.combine(2, 1) == 2
}

test "a mean is rounded to the nearest millionth" {
  expect OverMembers.mean.of([1, 2, 2]) == 1.666667
  expect OverMembers.mean.of([-1, -1, -2]) == -1.333333
  expect OverMembers.mean.of([0, -0.000001]) == -0.000001
}

test "a mean lies among the members, however large they are" (values: Values) {
  result = OverMembers.mean.of(values)
  expect values.any(value => value <= result) and values.any(value => value >= result)
}

test "a percentile matches its definition" (values: Values, percent: Percent) {
  high_enough = values.filter(value => {
    values.count(other => other <= value) * 100 >= percent * values.size
  })

  expect OverMembers.percentile(percent).of(values) == high_enough.min()
}

test "a member that's exactly at the limit is neither above nor below it" {
  expect OverMembers.chance_above(10).of([9, 10, 11, 12]) == 0.5
  expect OverMembers.chance_below(10).of([9, 10, 11, 12]) == 0.25
}
