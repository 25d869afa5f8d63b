// The members of one run that count toward a product. A product is only ever made from a Lineup.
import ./runs { FileId, Hour, RunTime }

// A file that has fully arrived. `id` is what the file itself says that it is.
pub data Source { id: FileId, size: Size, sha256: [u8; 32] }

pub data Member { number: Size, sources: List<Source> }

pub type Lineup {
  pub readonly run: RunTime,
  pub readonly hours: List<Hour>,
  pub readonly members: List<Member>,
}
  // Runs are never mixed, and no member lacks an hour.
  claim every member in @members { is_whole(member, @run, @hours) }
  // No member counts twice.
  claim every later in 0..@members.size {
    every earlier in 0..later { @members[earlier].number != @members[later].number }
  }

spec fn is_whole(member: Member, run: RunTime, hours: [Hour]) -> Bool {
  member.sources.size == hours.size and every at, source in member.sources {
    source.id.run == run and source.id.member == member.number and source.id.hour == hours[at]
  }
}

pub fn Lineup.new(run: RunTime, take hours: List<Hour>) -> Lineup {
  Lineup { run, hours, members: [] }
}

// Counts the member if it has this run's file for each of the hours, and isn't counted yet.
pub fn Lineup.admit(edit self, take member: Member) -> Bool {
  claim result
    == old (is_whole(member, @run, @hours)
      and every other in @members { other.number != member.number })
  claim @members == if result { old @members + [old member] } else { old @members }
  claim @run == old @run and @hours == old @hours

  if member.sources.size != @hours.size { return false }
  if @members.any(other => other.number == member.number) { return false }
  for at, source in member.sources {
    if source.id != (FileId { run: @run, member: member.number, hour: @hours[at] }) { return false }
  }

  @members.push(member)
  true
}
