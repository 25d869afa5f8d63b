test "a run's name reads back" (run: RunTime) { expect RunTime.parse("{run}") == run }

test "a run's name is its date and hour in UTC" {
  expect RunTime.parse("2028022918")?.moment() == time.parse("2028-02-29T18:00:00Z")
}

test "other names aren't runs" {
  name = each("", "20270108", "202701080", "20270108000", "2027010824", "2027022900", "+027010800")
  expect RunTime.parse(name) is none
}

expect FileId { run: RunTime(6), member: 3, hour: 24 }.path() == "1970010106/m03/f024.txt"
expect FileId { run: RunTime(6), member: 100, hour: 1080 }.path() == "1970010106/m100/f1080.txt"
