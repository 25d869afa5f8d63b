fn source(run: u8, member: Size, hour: Hour) -> Source {
  Source { id: FileId { run: RunTime(Int(run)), member, hour }, size: 1, sha256: [0; 32] }
}

test "a whole member counts, but only once" {
  var lineup = Lineup.new(RunTime(12), [6, 12])
  member = Member { number: 1, sources: [source(12, 1, 6), source(12, 1, 12)] }
  expect lineup.admit(member)
  expect not lineup.admit(member)
  expect lineup.members == [member]
}

test "a missing hour can't be left out, or filled from another run, member or hour" {
  var lineup = Lineup.new(RunTime(12), [6, 12])
  expect not lineup.admit(Member { number: 1, sources: [source(12, 1, 6)] })
  for filler in [source(0, 1, 12), source(12, 2, 12), source(12, 1, 6), source(12, 1, 18)] {
    expect not lineup.admit(Member { number: 1, sources: [source(12, 1, 6), filler] })
  }

  expect lineup.members.is_empty()
}
